// Whether a gradient fills its element, or may be just an underline or a stripe.
import ./stylesheet { Stylesheet }

// `is_measured` says that it's given a size or an offset, other than by a keyword.
pub type Tiling { is_repeated: Bool = true, is_measured: Bool = false }

pub fn Tiling.may_leave_gaps(self) -> Bool { @is_measured and not @is_repeated }

// What each block's longhands say, which is taken to go for all of its gradients.
pub fn of_blocks(sheet: Stylesheet) -> List<Tiling> {
  var tilings = List.filled(sheet.blocks.size, Tiling {})
  for declaration in sheet.declarations {
    aspect = declaration.property.strip_prefix("background-") else continue
    if aspect is "repeat" | "size" | "position" | "position-x" | "position-y" {
      edit own = tilings[declaration.block]
      own = own.along_with(sheet, sheet.outermost(declaration.value))
    }
  }

  tilings
}

pub fn Tiling.along_with(self, sheet: Stylesheet, pieces: [Size]) -> Tiling {
  Tiling {
    is_repeated: @is_repeated
      and pieces.all(
        piece => sheet.lower(piece) is not "no-repeat" | "repeat-x" | "repeat-y" | "space"
      ),
    is_measured: @is_measured
      or pieces.any(piece => sheet.pieces[piece].kind is :number | :function),
  }
}
