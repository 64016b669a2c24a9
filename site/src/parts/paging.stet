// Most tables are in pages of 25 rows.
import extra/data_table

// For a table that's printed, or that has to be seen whole. A table's `is_paged: false` wouldn't
// do, since that draws only the rows that are in view.
pub const on_one_page = data_table.Query { page_size: 10_000 }
