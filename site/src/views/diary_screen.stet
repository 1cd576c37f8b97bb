import ../store
import ./days { Days }
import ./editor { Editor }
import ./now { Now }

pub view DiaryScreen() {
  <div class="sidebar-layout">
    <Now/>
    <Days history={store.history}/>
  </div>
  <Editor/>
}
