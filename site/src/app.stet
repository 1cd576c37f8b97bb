import site
import storage
import widgets/dialog
import widgets/tabs
import widgets/toasts
import widgets/tooltips
import ./settings
import ./shown
import ./store
import ./views/battery_screen { BatteryScreen }
import ./views/diary_screen { DiaryScreen }
import ./views/guest { BrokenLink, GuestBanner }
import ./views/pattern_screen { PatternScreen }
import ./views/toolbar { Toolbar }
import ./wall_clock { Phone, RealPhone }

with Phone = RealPhone {}

// The network often goes when the power does, so the page has to open without it.
const config = site.Config {
  base: "./",
  offline: site.Offline { files: ["icon.svg", "icon.png"] },
  install: site.Install {
    name: "Light On, Light Off",
    short_name: "Light diary",
    icon: "icon.png",
    theme_color: "#222a52",
  },
}

claim before store.replace_with(_) { dialog.confirm returned true }
claim before store.erase_future() { dialog.confirm returned true }

// Flat phones are routine, and only this area outlasts a browser that's killed.
claim before storage.slot(area: area) { area == :unsent }

table Screen | label: Str {
  diary      | "Diary"
  pattern    | "Pattern"
  battery    | "Battery"
}

var screen = Screen.diary

live is_unsaved = store.is_unsaved or settings.is_unsaved

view Page() {
  <div class="page">
    <header class="masthead">
      <h1><span class="on">"Light On,"</span>" "<span class="off">"Light Off"</span></h1>
      if shown.guest is none and not shown.is_link_broken { <Toolbar/> }
    </header>
    <main class="stack">
      if store.is_unreadable {
        <p class="alert warning" role="alert">
          "The diary that was saved on this device can’t be read. Your next tap starts a new one."
        </p>
      }
      if shown.guest is some(guest) { <GuestBanner guest={guest}/> }
      if shown.is_link_broken { <BrokenLink/> } else { <Screens/> }
      if @is_unsaved {
        <p class="alert danger unsaved" role="alert">
          "Your changes couldn't be saved on this device."
        </p>
      }
    </main>
    <dialog.ConfirmDialog/>
    <toasts.ToastList class.above-warning={@is_unsaved}/>
    <tooltips.Tooltips/>
  </div>
}

view Screens() {
  <tabs.Tabs
    id="screens"
    aria-label="Screens"
    items={Screen.all}
    selected={@screen}
    on.select={@screen = value}
  >
    view label(tab) { {tab.label} }
  </tabs.Tabs>
  <tabs.Panel id="screens" class="stack panel">
    match @screen {
      :diary => <DiaryScreen/>
      :pattern => <PatternScreen/>
      :battery => <BatteryScreen/>
    }
  </tabs.Panel>
}
