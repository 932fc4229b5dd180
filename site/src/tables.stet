// data_table's own Table draws one page of rows, and says nothing of the rest. So package.stet has
// every screen use this file's in its place.
import fields { Fields }
import extra/data_table { Query }

// A table with this query has all its rows on one page. `is_paged: false` wouldn't do, since that
// draws only the rows that are scrolled into view.
pub const all_rows = Query { page_size: 0xffff_ffff }

// A table, with its count of rows and its buttons for paging if it's long enough to need them.
pub view Table<T: Fields + Owned + Copy>(
  table: data_table.table<T>,
  label: Str,
  empty: Str = "",
  cards: Bool = true,
  cell: view(T, Text),
  ...div,
) {
  // Someone who has chosen their own page size keeps the means to choose again.
  live is_size_chosen =
    table.page_size != Query {}.page_size and table.page_size != all_rows.page_size

  <data_table.Table table={table} label={label} empty={empty} cards={cards} ...>
    // Passed straight on, `cell` would be in the default row too, which the server's build refuses.
    view body() {
      <data_table.Rows table={table}>
        view row(index, shown) {
          <data_table.TableRow table={table} index={index} row={shown} cell={cell}/>
        }
      </data_table.Rows>
    }
  </data_table.Table>
  if table.page_count > 1 or @is_size_chosen {
    <data_table.Footer table={table} label="{label}: pages"/>
  }
}
