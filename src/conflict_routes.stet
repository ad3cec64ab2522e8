// The routes that show conflicts by user and host, as JSON or as a sheet.
import csv
import json { Json }
import server/http { Request, Response, SignedIn }
import server/sheets
import server/verbs { Verbs }
import ./conflicts { Conflict, Filter }
import ./fleet { Fleet }
import ./parameters
import ./reports { FileKind }
import ./state { database, State }
import ./subid_file { is_malformed }

pub fn add_routes(edit router: http.Router<Text>) {
  router.read("GET /conflicts", list)
  router.read("GET /conflicts.csv", export_sheet)
}

type PageSize = Int where 1 <= it <= 10_000
data Page is http.Query { offset: Size = 0, limit: PageSize = 1_000 }

data Row { user: Text?, host: Text, file: FileKind, line: Int?, kind: conflicts.Kind, detail: Text }
Row is Json { writes_null = true }

data ConflictList is Json { total: Int, conflicts: List<Row> }

fn list(_: SignedIn<Text>, request: Request, filter: Filter, page: Page) -> ConflictList {
  parameters.refuse_unknown(request, ["user", "host", "offset", "limit"])
  database.read(request, state => {
    all = rows(state, filter)
    ConflictList {
      total: all.size,
      conflicts: all[min(page.offset, all.size)..].first_items(page.limit),
    }
  })
}

fn export_sheet(_: SignedIn<Text>, request: Request, filter: Filter) -> Response {
  parameters.refuse_unknown(request, ["user", "host"])
  database.read(request, state => {
    // Agents wrote these cells, and a sheet for people keeps them from running as formulas.
    var sheet = csv.Writer.for_people(',', [:words, :words])
    sheet.write_row(["user", "host", "file", "line", "kind", "detail"])
    for row in rows(state, filter) {
      line = row.line.map(number => "{number}") else ""
      sheet.write_row([row.user else "", row.host, row.file.name, line, row.kind.name, row.detail])
    }

    sheets.download("conflicts.csv", sheet)
  })
}

// Each malformed line of this file is there, with its number and its text.
spec fn shows_bad_lines(found: [Row], host: Str, file: FileKind, text: Str) -> Bool {
  every index, line in text.parts('\n') {
    if is_malformed(line) {
      any row in found {
        row.kind is :malformed
          and row.host == host
          and row.file == file
          and row.line == index + 1
          and row.detail.ends_with(line)
      }
    }
  }
}

// In order of user, host, file and line.
fn rows(state: State, filter: Filter) -> List<Row> {
  // No stored report's malformed line is dropped, unless the filter names a user or another host.
  claim every host: Text {
    if filter.keeps_all_of(host) and state.reports.row(host) is some(received) {
      shows_bad_lines(result, host, :subuid, received.report.subuid)
        and shows_bad_lines(result, host, :subgid, received.report.subgid)
    }
  }

  var found = rows_in(state.fleet(:subuid), :subuid, filter)
  found.append(rows_in(state.fleet(:subgid), :subgid, filter))
  found.sort_by(row => (row.user_or_empty(), row.host[..], Int(row.file), row.line else 0))
  found
}

fn rows_in(fleet: Fleet, file: FileKind, filter: Filter) -> List<Row> {
  claim every host in fleet.hosts {
    if filter.keeps_all_of(host.name) { shows_bad_lines(result, host.name, file, host.file) }
  }

  all = conflicts.find(fleet, filter)
  var found = List<Row>()
  spec listed = all
  for done, conflict in take all {
    invariant every it in listed[..done] {
      any row in found { row.file == file and row.shows(it) }
    }

    Conflict { user, host, kind, line, detail } = take conflict
    found.push(Row { user, host, file, line, kind, detail })
  }

  found
}

spec fn Row.shows(self, it: Conflict) -> Bool {
  @host == it.host and @kind == it.kind and @line == it.line and @detail == it.detail
}

fn Row.user_or_empty(self) -> Str {
  if @user is some(user) { user } else { "" }
}
