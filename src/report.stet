// What a collection did, and what doing without headers has saved.

const word_bytes = 8

// The saving is measured against a collector that puts one word before each object.
const header_bytes = 8

// An object of no words isn't counted anywhere here.
pub data Report {
  frames: Size,
  objects_copied: Size,
  words_copied: Size,
  words_freed: Size,

  // These count from when the memory was made, and include this collection.
  collections: Int,
  objects_allocated: Int,
  layouts_remembered: Size,
}

// What headers would add to the heap as it is now.
pub fn Report.header_bytes_saved(self) -> Int { @objects_copied * header_bytes }

// What headers would have added to everything that has been allocated.
pub fn Report.header_bytes_saved_in_all(self) -> Int { @objects_allocated * header_bytes }

Report is Shown {
  fn text(self) -> Text {
    """
      Collection {@collections.with_commas()}, from {@frames.with_noun("frame", "frames")}
        Objects copied      {@objects_copied.with_commas()}
        Bytes copied        {(@words_copied * word_bytes).with_commas()}
        Bytes freed         {(@words_freed * word_bytes).with_commas()}
        Header bytes saved  {@header_bytes_saved().with_commas()} now, {@header_bytes_saved_in_all().with_commas()} in all
        Layouts remembered  {@layouts_remembered.with_commas()}
      """
  }
}
