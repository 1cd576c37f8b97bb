import ../store
import ./days { Days }
import ./editor { Editor }
import ./entries { Entries }
import ./now { Now }

pub view DiaryScreen() {
  <div class="sidebar-layout">
    <Now/>
    <Days history={store.history}/>
  </div>
  if not store.history.stretches.is_empty() { <Entries history={store.history}/> }
  <Editor/>
}
