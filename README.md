# Fleet Subordinate File Reconciler

An HTTP service that collects each host's subuid and subgid files, reports their conflicts and
proposes fixes.
