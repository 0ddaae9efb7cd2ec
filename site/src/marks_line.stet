// Tells a crew that's cleared where to cut, on a leak's screen and on its card.
import ../../share/marks { Marks }
import ./wording { not_rounded }

pub view MarksLine(marks: Marks) {
  <p class="marks">
    <strong>"Cut between the marks: " <span class="quantity">{marks.label()}</span></strong>
    if not marks.is_rounded { <small class="warning">{not_rounded}</small> }
  </p>
}
