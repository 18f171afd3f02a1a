// How a long thread, or a queue of reports or appeals, is split into pages.
pub const posts_per_page = 30

// Posts and pages are both numbered from 1.
pub fn page_of(post_number: Int) -> Int { post_number.ceil_div(posts_per_page) }

expect [1, 30, 31, 61].map(page_of) == [1, 1, 2, 3]

// Returns the nearest page that exists. With no posts, that's an empty first page.
pub fn nearest_page(page: Int, post_count: Int) -> Int {
  page.clamp(1, max(page_of(post_count), 1))
}

expect [-1, 2, 3].map(page => nearest_page(page, 60)) == [1, 2, 2] and nearest_page(2, 0) == 1
