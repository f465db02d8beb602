// Each word of a search is compared with the others and with every task, so a long one would hold
// up the server. This has room for a whole title.
pub const max_search_length = 200
