// The replay's assumptions. They belong to the device, so they apply to any diary that it shows.
import storage
import ./rules/setup { Setup }

// As with the diary, the page draws `is_unsaved` in place of the slot's own notice.
live slot = storage.slot("setup", Setup {}, shows_notice: false)

pub live setup = @slot.value
pub live is_unsaved = @slot.has_failed

pub fn change(make_change: pure fn(edit Setup)) { @slot.change(it => make_change(edit it)) }
