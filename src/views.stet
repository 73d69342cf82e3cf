// What callers are shown. These are apart from the stored rows, which know people by account id.
import json { Json }
import server/http
import ./state { State, Test }

pub type PageSize = Int where 1 <= it <= 1_000
pub data Paging is http.Query { from: Text = "", limit: PageSize = 100 }

pub data TestView is Json { name: Text, owner: Text, features: List<Text> }

pub fn of_test(state: State, name: Str, test: Test) -> TestView {
  TestView { name, owner: name_of(state, test.owner_id), features: test.features }
}

fn name_of(state: State, person_id: Str) -> Text {
  (state.people.get(person_id) else panic("a person's row is never removed")).name
}
