// The marks, as a cleared leak's screen and card show them, and the approval question too.
import ../../share/marks { Marks }
import ./wording { not_rounded }

pub view MarksLine(marks: Marks, lead: Str = "Cut between the marks") {
  <p class="marks">
    <strong>"{lead}: " <span class="quantity">{marks.label()}</span></strong>
    if not marks.is_rounded { <small class="warning">{not_rounded}</small> }
  </p>
}
