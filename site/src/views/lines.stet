// A few sentences of a couple's story, each marked with its mood.
import ../story { Line }

pub view Lines(lines: [Line]) {
  <ul class="lines">
    for line in lines { <li class="mood-{line.mood.name}">{line.text}</li> }
  </ul>
}
