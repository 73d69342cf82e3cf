// How a route names a test or a build.
import server/http { Request, WithSlashes }

// A path can't have a control character, or `.` or `..` as a segment, and their names can. So
// /tests/-?name=NAME means the same as /tests/NAME.
pub data Named { text: Text }

pub Named is http.Input {
  source = :starred

  fn read(request: Request, parameter: Str) -> Named {
    sent = request.any_sent()
    in_path = sent.read<WithSlashes>(parameter).text
    in_query = if in_path == "-" { sent.query("name") } else { none }
    Named { text: in_query else in_path }
  }
}
