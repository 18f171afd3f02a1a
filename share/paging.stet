// How a long thread is split into pages.
pub const posts_per_page = 30

// Posts and pages are both numbered from 1.
pub fn page_of(post_number: Int) -> Int { post_number.ceil_div(posts_per_page) }

expect [1, 30, 31, 61].map(page_of) == [1, 1, 2, 3]
