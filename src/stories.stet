// Designers record the stories, each with the time that it takes to read in full.
import error
import json { Json }
import sql { Row }
import server/db { Page, Tx }
import server/http { Created }
import server/row
import server/verbs { Verbs }
import ./access { Bearer, Designer, Employee }
import ./api { Name, Paging }

pub fn add_routes(edit router: http.Router<Bearer>) {
  router.read("GET /stories", list_stories)
  router.change("POST /stories", create_story)
  router.change("PUT /stories/:id", replace_story)
}

pub type LengthSeconds = Int where 1 <= it <= 86_400

pub data Story is Json, Row { id: Int, title: Text, length_seconds: LengthSeconds }
data NewStory is Json { title: Name, length_seconds: LengthSeconds }

pub fn Story.length(self) -> Duration { Duration.from_seconds(@length_seconds) }

pub fn all(edit tx: Tx) -> Map<Int, Story> {
  Map.of(tx.all<Story>("select * from {access.stories()}"), story => (story.id, story))
}

// Returns those of these stories that exist, by id.
pub fn find_all(edit tx: Tx, ids: [Int]) -> Map<Int, Story> {
  found = tx.all<Story>("select * from {access.stories()} where id = any({ids})")
  Map.of(found, story => (story.id, story))
}

fn list_stories(_: Employee, paging: Paging) -> Page<Story> {
  db.page<Story>(access.stories(), "id", paging.page())
}

fn create_story(designer: Designer, edit tx: Tx, new: NewStory) -> Created<Story> {
  Created(row.required(tx.execute_one<Story>("""
    insert into {access.stories_to_edit(designer)} (title, length_seconds)
    values ({new.title}, {new.length_seconds}) returning *
    """)))
}

fn replace_story(designer: Designer, edit tx: Tx, id: Int, new: NewStory) -> Story {
  error.found(tx.execute_one<Story>("""
    update {access.stories_to_edit(designer)}
    set title = {new.title}, length_seconds = {new.length_seconds} where id = {id} returning *
    """))
}
