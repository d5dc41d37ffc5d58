// What a person looks like. Sizes are in levels, each of which is one line of the drawing.

// `seated` and `standing` are how far the chin is above whatever the person is on.
pub table Height | seated: u8 | standing: u8 {
  baby           | 1          | 2
  child          | 1          | 4
  short          | 2          | 6
  middling       | 2          | 7
  tall           | 3          | 8
}

// `rise` is how far it reaches above the head.
pub table Headwear | rise: u8 | description: Str {
  bare             | 0        | "bareheaded"
  cap              | 1        | "in a cap"
  scarf            | 1        | "in a low headscarf"
  headwrap         | 2        | "in a tall headwrap"
}

pub data Person {
  name: Text,
  height: Height,
  headwear: Headwear = :bare,
  // How they're related to the others, such as "Awa's husband".
  role: Text = "",
  // The rest only changes how they're drawn. The drawing makes a look of any number.
  outfit: Size = 0,
  complexion: Size = 0,
  is_gray: Bool = false,
}
