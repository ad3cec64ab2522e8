// What the settings say about a fix. `main` reads it, and gives it to the routes.
import ./ranges { Id }

// `first_free` is the lowest id that a fix hands out.
pub data Policy { first_free: Id }
