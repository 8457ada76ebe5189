// Shows a long list of cards a page at a time.
import extra/data_table/pagination { Pagination }

const cards_per_page = 24

fn page_count(total: Size) -> Size { max(1, total.ceil_div(cards_per_page)) }

// The list may have shrunk since the page was chosen.
fn nearest_page(total: Size, page: Int) -> Size { page.clamp(1, page_count(total)) }

pub fn on_page<T>(items: [T], page: Int) -> [T] {
  start = (nearest_page(items.size, page) - 1) * cards_per_page
  items[start..min(start + cards_per_page, items.size)]
}

pub view PageButtons(total: Size, edit page: Int) {
  if page_count(total) > 1 {
    <Pagination
      page={nearest_page(total, @page)}
      page_count={page_count(total)}
      on.change={
        @page = value
        Window.scroll_to("screen")
      }
    />
  }
}
