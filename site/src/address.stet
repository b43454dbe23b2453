// The page's address, which may name a sea.
import browser
import ./rules/link { read_seed }

// The whole address, up to its query.
pub var page = window.location.origin + window.location.pathname

// What the page was opened with as its `sea`, until the boat sails.
var asked_for = here().search_params.get("sea")
pub live linked_seed = read_seed(@asked_for else "")

pub var tells_of_bad_link = @asked_for is not none and @linked_seed is none

fn here() -> URL {
  URL(window.location.href) catch _ { panic("a page's own address is valid") }
}

pub fn dismiss_bad_link() { @tells_of_bad_link = false }

// It changes the address in place, so Back gets no new step.
pub fn forget_sea() {
  dismiss_bad_link()
  if @asked_for.take() is none { return }
  url = here()
  url.search_params.delete("sea")
  window.history.replace_state(window.history.state, "", url)
}
