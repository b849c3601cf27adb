// A family has the same color wherever it appears.
import avatar

const color_count = 8

// The number of the color, which style.css gives to anything with it as its `data-color`.
pub fn color_of(column: Int) -> Int { column % color_count + 1 }

pub view Badge(name: Str, column: Int) {
  <span class="family-badge" data-color={color_of(column)} aria-hidden="true">
    <avatar.Avatar name={name}/>
  </span>
}
