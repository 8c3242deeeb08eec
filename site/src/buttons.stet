// The buttons that several panels share.
import ./desk
import ./parcel { Carton }
import ./trimming { Trim }

// Ignores the second half of a double click. It's for a press that changes what the next one would
// do, as when the next trim or the next row takes this one's place at once.
pub view SinglePressButton(on.press, children: view(), ...button) {
  <button ... on.click={if event.click_count <= 1 { on.press() }}>
    children()
  </button>
}

pub view TrimButton(trim: Trim, children: view(), ...ResizeButton) {
  <ResizeButton ... on.resize={desk.try_trim(trim)}>children()</ResizeButton>
}

pub view UseBoxButton(box: Carton, ...ResizeButton) {
  <ResizeButton ... on.resize={desk.use_box(box)}>"Use this box"</ResizeButton>
}

// Changes the box in the form, and takes the seller to its new bill.
view ResizeButton(on.resize, children: view(), ...SinglePressButton) {
  fn resize() {
    on.resize()
    Window.focus("verdict")
  }

  <SinglePressButton ... on.press={resize()}>children()</SinglePressButton>
}
