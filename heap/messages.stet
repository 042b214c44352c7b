// The text of each error, which is the same whichever call it comes from.

part of handleheap

SetupError is Shown {
  fn text(self) -> Text {
    match self {
      :region_too_large => "a region has to be smaller than 4 GiB"
      :table_does_not_fit => "the region is too small for a table of that many handles"
    }
  }
}

AllocationError is Shown {
  fn text(self) -> Text {
    match self {
      :no_room => "the heap can't make room for a block of that size"
      :no_handles => "all of the heap's max_handles handles are in use"
    }
  }
}

ResizeError is Shown {
  fn text(self) -> Text {
    match self {
      :no_room => AllocationError.no_room.text()
      :freed => HandleError.freed.text()
      :empty => HandleError.empty.text()
    }
  }
}

DuplicateError is Shown {
  fn text(self) -> Text {
    match self {
      :no_room => AllocationError.no_room.text()
      :no_handles => AllocationError.no_handles.text()
      :freed => HandleError.freed.text()
      :empty => HandleError.empty.text()
    }
  }
}

HandleError is Shown {
  fn text(self) -> Text {
    match self {
      :freed => "the block has been freed"
      :empty => "the block has been dropped"
      :pinned => "the block is pinned"
      :not_pinned => "the block isn't pinned"
      :too_many_pins => "the block already has {max_pins} pins"
    }
  }
}
