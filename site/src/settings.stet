// The replay's assumptions. They belong to the device, so they apply to any diary that it shows.
import json
import storage
import ./rules/appliance { Appliance }
import ./rules/setup { Setup }

// Earlier versions of the page save to :local, and what's there stands in until the first change.
// Copying it as the page opens could write over what's about to be put back after a crash.
var earlier = read_earlier()

live earlier_tabs = storage.watch("setup", on.outside_change: @earlier = read_earlier())

// As with the diary, this outlasts a crash, and the page draws `is_unsaved` in place of the slot's
// own notice.
live slot = storage.slot("setup", @earlier, area: :unsent, shows_notice: false)

pub live setup = @slot.value
pub live is_unsaved = @slot.has_failed

pub fn change(make_change: pure fn(edit Setup)) { @slot.change(it => make_change(edit it)) }

// Adds the appliance, or changes the one that has this id. Returns false if the list is too full.
pub fn put_appliance(id: Str, appliance: Appliance) -> Bool {
  @slot.change(it => it.put_keeping_tick(id, appliance))
}

pub fn tick_appliance(id: Str, is_ticked: Bool) { change(it => it.tick(id, is_ticked)) }

pub fn remove_appliance(id: Str) { change(it => it.remove(id)) }

fn read_earlier() -> Setup {
  json.try_decode<Setup>(Storage.get(:local, "setup") else "") else Setup {}
}
