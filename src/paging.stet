// What the lists that come in pages have in common.
import server/http

// `from` is the `next` of the page before, and is empty for the first page.
pub data WantedPage is http.Query { from: Text = "" }

// A list of pieces is paged by load, so that no load's pieces are split between two pages.
pub const loads_per_page = 50
pub const members_per_page = 200
