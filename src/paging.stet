// Long lists are sent a page at a time.

pub const page_size = 25

pub data Paging { page: Size, page_count: Size }

// A page that doesn't exist, as in a mistyped address, gives the nearest one that does.
pub fn Paging.new(wanted: Int, item_count: Size) -> Paging {
  page_count = max(1, item_count.ceil_div(page_size))
  Paging { page: wanted.clamp(1, page_count), page_count }
}

pub fn Paging.items<T>(self, all: [T]) -> [T] {
  all[(@page - 1) * page_size..min(@page * page_size, all.size)]
}
