// A drawing of an oven's shelf. Each piece is as wide as the places that it takes, and shows its
// thickness.
import ../../share/piece { places_taken }
import ../../share/sheet { Sheet }
import ../../share/units
import ./wording

pub view Shelf(sheet: Sheet) {
  live taken = places_taken(sheet.pieces())
  live thickest = sheet.thickest()?.position

  <figure>
    <div class="shelf" aria-hidden="true">
      for line in sheet.standing() {
        <span
          class="glass {line.piece.footprint.name}-piece"
          class.thickest={@thickest == line.position}
          style.background-color="hsl({hue_of(line.written.name)} 60% 78%)"
          data-tip="{units.mm(line.piece.thickness.nearest_mm())}: {wording.whose(line)}"
        >
          "{line.piece.thickness.nearest_mm()}"
        </span>
      }
      for _place in @taken..sheet.limits.places { <span class="free"></span> }
    </div>
    <figcaption>
      <span class="fullness">"{@taken} of {sheet.limits.places} places taken"</span>
      <span>"Takes up to {units.mm(sheet.limits.thickness)}"</span>
    </figcaption>
  </figure>
}

// One blower's pieces are the same color in every oven.
fn hue_of(name: Str) -> Int { name.bytes.sum(byte => Int(byte)) * 47 % 360 }
