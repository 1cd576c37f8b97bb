import icons { Icon }
import widgets/toasts
import widgets/tooltips
import ./store
import ./views/diary_screen { DiaryScreen }

view Page() {
  <div class="page">
    <header class="masthead">
      <h1><span class="on">"Light On,"</span>" "<span class="off">"Light Off"</span></h1>
      <button class="ghost" disabled={not store.can_undo} on.click={store.undo_last()}>
        <Icon name={icons.undo_2}/>"Undo"
      </button>
    </header>
    <main class="stack">
      if store.is_unreadable {
        <p class="alert warning" role="alert">
          "The diary that was saved on this device can’t be read. Your next tap starts a new one."
        </p>
      }
      <DiaryScreen/>
    </main>
    <toasts.ToastList/>
    <tooltips.Tooltips/>
  </div>
}
