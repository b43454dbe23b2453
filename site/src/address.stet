// The page's address, which may name a sea.
import router
import ./rules/link { read_seed }

// The address is only read as the page opens.
var asked_for = router.query("sea")
pub live linked_seed = read_seed(@asked_for else "")
