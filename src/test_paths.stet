// How a route names a test.
import server/http { Request, WithSlashes }

// A path can't have a control character, or `.` or `..` as a segment, and a test's name can. So
// /tests/-?name=NAME means the same as /tests/NAME.
pub data NamedTest { text: Text }

pub NamedTest is http.Input {
  source = :starred

  fn read(request: Request, parameter: Str) -> NamedTest {
    sent = request.any_sent()
    in_path = sent.read<WithSlashes>(parameter).text
    in_query = if in_path == "-" { sent.query("name") } else { none }
    NamedTest { text: in_query else in_path }
  }
}
