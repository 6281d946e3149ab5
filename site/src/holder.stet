// A key or a pointer, as the thing that's holding a control or the brush down.

pub type Holder = keyboard(code: Text) | pointer(id: Int)
