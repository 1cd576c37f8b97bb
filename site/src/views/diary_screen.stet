import ../shown
import ./days { Days }
import ./editor { Editor }
import ./entries { Entries }
import ./now { Now }
import ./still_to_come { StillToCome }

pub view DiaryScreen() {
  live is_mine = shown.guest is none

  if @is_mine { <StillToCome/> }
  <div class.sidebar-layout={@is_mine}>
    if @is_mine { <Now/> }
    <Days history={shown.whole} can_edit={@is_mine}/>
  </div>
  if shown.whole.stretches.is_empty() {
    <Welcome/>
  } else {
    <Entries history={shown.whole} can_edit={@is_mine}/>
  }
  if @is_mine { <Editor/> }
}

view Welcome() {
  <section class="card stack">
    <h2>"Before you buy a battery, keep a diary"</h2>
    <ol class="steps">
      <li>
        <b>"Tap at each change"</b>
        "When the light goes or comes, and when the generator starts or stops."
      </li>
      <li>
        <b>"Keep it up for a week or two"</b>
        "Fill in what you miss roughly. What you don’t know stays unknown."
      </li>
      <li>
        <b>"See what a battery would do"</b>
        "Your own power cuts are replayed against batteries of each size."
      </li>
    </ol>
  </section>
}
