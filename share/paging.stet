// How a long list, such as a thread or a queue, is split into pages. Items and pages are both
// numbered from 1.
pub const posts_per_page = 30

pub fn page_of(post_number: Int) -> Int { post_number.ceil_div(posts_per_page) }

expect [1, 30, 31, 61].map(page_of) == [1, 1, 2, 3]

// This is page `number` of `count`, and it starts after `skipped` items.
pub data Page { number: Size, count: Size, skipped: Size, per_page: Size }

// Returns the nearest page that exists. With no items, that's an empty first page.
pub fn nearest(wanted: Int, item_count: Int, per_page: Size = posts_per_page) -> Page {
  count = max(item_count.ceil_div(per_page), 1)
  number = wanted.clamp(1, count)
  Page { number, count, skipped: (number - 1) * per_page, per_page }
}

expect [-1, 2, 3].map(page => nearest(page, 60).number) == [1, 2, 2] and nearest(2, 0).number == 1

// Returns this page's part of all the items.
pub fn Page.cut<T>(self, items: [T]) -> [T] {
  items[@skipped..min(@skipped + @per_page, items.size)]
}

expect nearest(9, 5, per_page: 2).cut([1, 2, 3, 4, 5]) == [5]
