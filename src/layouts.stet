// Designers record which tiles a table displayed where. A layout lasts until the table's next one,
// and may be recorded or corrected after the event.
import error
import json { Json }
import sql { Row }
import server/db { Page, Tx }
import server/http
import server/row
import server/verbs { Verbs }
import ./access { Bearer, Designer, Employee }
import ./api { Name, Paging }
import ./exposures { Display, Tile }
import ./stories
import ./touch_tables

pub fn add_routes(edit router: http.Router<Bearer>) {
  router.query("GET /tables/:id/layouts", list_layouts)
  router.change("PUT /tables/:id/layouts/:starts_at", put_layout)
  router.change("DELETE /tables/:id/layouts/:starts_at", delete_layout)
}

data Layout is Json { starts_at: Moment, tiles: List<Tile> }
data LayoutRow is Row { id: Int, starts_at: Moment }
data TileRow is Row { layout_id: Int, tile: Tile }

data NewTile is Json { position: Name, story_id: Int }
type NewTiles = List<NewTile> where it.size <= 100, "can't have more than 100 tiles"
data NewLayout is Json { tiles: NewTiles }

fn list_layouts(employee: Employee, edit tx: Tx, id: Int, paging: Paging) -> Page<Layout> {
  _ = touch_tables.find(edit tx, id)
  rows = access.layouts(employee).where("table_id = {id}")
  page = tx.page<LayoutRow>(rows, "starts_at", paging.page())
  tiles = tiles_by_layout(edit tx, employee, page.items.map(layout => layout.id))
  items = page.items.map(layout => Layout {
    starts_at: layout.starts_at,
    tiles: tiles.get(layout.id) else [],
  })

  Page { items, next: page.next }
}

pub const page_size = 100

// Returns when the page of layouts that's on display from `first` ends, or none if it's the last.
pub fn page_end(edit tx: Tx, employee: Employee, table_id: Int, first: Moment) -> Moment? {
  tx.one<Moment>("""
    select starts_at from {access.layouts(employee)}
    where table_id = {table_id} and starts_at > {first}
    order by starts_at offset {page_size - 1} limit 1
    """)
}

// Returns what the table displayed from `first` to `last`, in order of time. The final display has
// no `until`, since any change to it came after `last`.
pub fn displays_between(
  edit tx: Tx,
  employee: Employee,
  table_id: Int,
  first: Moment,
  last: Moment,
) -> List<Display> {
  rows = access.layouts(employee).where("table_id = {table_id}")
  found = tx.all<LayoutRow>("""
    (select id, starts_at from {rows} where starts_at <= {first} order by starts_at desc limit 1)
    union all
    (select id, starts_at from {rows} where starts_at > {first} and starts_at <= {last})
    order by starts_at
    """)

  var tiles = tiles_by_layout(edit tx, employee, found.map(layout => layout.id))
  List.filled_by(found.size, i => Display {
    table_id,
    from: found[i].starts_at,
    until: found.get(i + 1)?.starts_at,
    tiles: tiles.swap_remove(found[i].id) else [],
  })
}

// A layout with no tiles has no entry.
fn tiles_by_layout(edit tx: Tx, employee: Employee, layout_ids: [Int]) -> Map<Int, List<Tile>> {
  var tiles = Map<Int, List<Tile>>()
  for page in layout_ids.chunks(page_size) {
    for found in take tx.all<TileRow>(
      "select * from {access.tiles(employee)} where layout_id = any({page}) order by position"
    ) {
      tiles.get_or_insert(found.layout_id, []).push(found.tile)
    }
  }

  tiles
}

// Replaces any layout that starts at the same moment. One with no tiles is a blank screen.
fn put_layout(designer: Designer, edit tx: Tx, id: Int, starts_at: Moment, new: NewLayout) {
  _ = touch_tables.find(edit tx, id)
  check_tiles(edit tx, new.tiles)

  layouts = access.layouts_to_edit(designer)
  tx.execute("delete from {layouts} where table_id = {id} and starts_at = {starts_at}")
  layout_id = row.required(
    tx.execute_one<Int>(
      "insert into {layouts} (table_id, starts_at) values ({id}, {starts_at}) returning id"
    )
  )

  _ = tx.insert_all(
    access.tiles_to_edit(designer),
    new.tiles.map(each => TileRow {
      layout_id,
      tile: Tile { position: each.position, story_id: each.story_id },
    }),
  )
}

// A tap names its story and not its tile, so it couldn't tell two tiles of one story apart.
fn check_tiles(edit tx: Tx, tiles: [NewTile]) {
  if Set.of(tiles.map(tile => copy tile.position)).size < tiles.size {
    fail error.bad_request("A position can have only one tile.", code: "position_repeated")
  }

  story_ids = tiles.map(tile => tile.story_id)
  if Set.of(story_ids).size < tiles.size {
    fail error.bad_request("A story can have only one tile.", code: "story_repeated")
  }

  known = stories.find_all(edit tx, story_ids)
  if story_ids.first_where(id => not known.has(id)) is some(id) {
    fail error.bad_request("There's no story {id}.", code: "unknown_story")
  }
}

// The layout before it then lasts until the one after it.
fn delete_layout(designer: Designer, edit tx: Tx, id: Int, starts_at: Moment) {
  tx.must_change("""
    delete from {access.layouts_to_edit(designer)} where table_id = {id} and starts_at = {starts_at}
    """)
}
