// The routes that show conflicts by user and host, as JSON or as a sheet.
import csv
import json { Json }
import server/http { Request, Response, SignedIn }
import server/sheets
import server/verbs { Verbs }
import ./conflicts { Conflict }
import ./reports { FileKind }
import ./state { database, State }

pub fn add_routes(edit router: http.Router<Text>) {
  router.read("GET /conflicts", list)
  router.read("GET /conflicts.csv", export_sheet)
}

data Filter is http.Query { user: Text? = none, host: Text? = none }

type PageSize = Int where 1 <= it <= 10_000
data Page is http.Query { offset: Size = 0, limit: PageSize = 1_000 }

data Row { user: Text?, host: Text, file: FileKind, line: Int?, kind: conflicts.Kind, detail: Text }
Row is Json { writes_null = true }

data ConflictList is Json { total: Int, conflicts: List<Row> }

fn list(_: SignedIn<Text>, request: Request, filter: Filter, page: Page) -> ConflictList {
  database.read(request, state => {
    all = rows(state, filter)
    ConflictList {
      total: all.size,
      conflicts: all[min(page.offset, all.size)..].first_items(page.limit),
    }
  })
}

fn export_sheet(_: SignedIn<Text>, request: Request, filter: Filter) -> Response {
  database.read(request, state => {
    // Agents wrote these cells, and a sheet for people keeps them from running as formulas.
    var sheet = csv.Writer.for_people(',', [:words, :words])
    sheet.write_row(["user", "host", "file", "line", "kind", "detail"])
    for row in rows(state, filter) {
      line = row.line.map(number => "{number}") else ""
      sheet.write_row([row.user else "", row.host, row.file.name, line, row.kind.name, row.detail])
    }

    sheets.download("conflicts.csv", sheet)
  })
}

// In order of user, host, file and line.
fn rows(state: State, filter: Filter) -> List<Row> {
  var found = List<Row>()
  for file in FileKind.all {
    for conflict in take conflicts.find(state.fleet(file)) {
      if not filter.admits(conflict) { continue }
      Conflict { user, host, kind, line, detail } = take conflict
      found.push(Row { user, host, file, line, kind, detail })
    }
  }

  found.sort_by(row => (row.user_or_empty(), row.host[..], Int(row.file), row.line else 0))
  found
}

fn Row.user_or_empty(self) -> Str {
  if @user is some(user) { user } else { "" }
}

fn Filter.admits(self, conflict: Conflict) -> Bool {
  (@user is none or @user == conflict.user) and (@host is none or @host == conflict.host)
}
