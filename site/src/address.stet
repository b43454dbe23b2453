// Reads and changes the page's address. What a `sea` in it means is in sailing.stet.
import browser

// The whole address, up to its query.
pub var page = window.location.origin + window.location.pathname

fn here() -> URL {
  URL(window.location.href) catch _ { panic("a page's own address is valid") }
}

pub fn read_sea() -> Text? { here().search_params.get("sea") }

// It changes the address in place, so Back gets no new step.
pub fn remove_sea() {
  url = here()
  url.search_params.delete("sea")
  window.history.replace_state(window.history.state, "", url)
}
