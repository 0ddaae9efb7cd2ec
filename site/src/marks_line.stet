// The marks, as a cleared leak's screen and card show them, and the approval question too.
import ../../share/marks { Marks }
import ./stale_warning
import ./wording { not_rounded }

// A screen that has lost touch doesn't say to cut, since the dig may have been stopped.
pub view WhereToCut(marks: Marks) {
  if not stale_warning.is_stale { <MarksLine lead="Cut between the marks" marks={marks}/> }
}

// This can stay up through an outage, or someone else's approval and a hold, so it never says to
// cut.
pub view ProposedMarks(marks: Marks) {
  <MarksLine lead="Approving would give the marks" marks={marks}/>
}

view MarksLine(lead: Str, marks: Marks) {
  <p class="marks">
    <strong>"{lead}: " <span class="quantity">{marks.label()}</span></strong>
    if not marks.is_rounded { <small class="warning">{not_rounded}</small> }
  </p>
}
