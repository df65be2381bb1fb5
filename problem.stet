// Why a call was refused. A call that fails has changed nothing.
pub table Problem | message: Str {
  bad_path        | "a path is / or /name/name, and a name has 1 to 255 bytes and isn't . or .."
  missing         | "there's no such file or folder"
  exists          | "that name is taken"
  not_a_folder    | "that's a file, and a folder is needed"
  not_a_file      | "that's a folder, and a file is needed"
  not_empty       | "the folder isn't empty"
  into_itself     | "a folder can't be moved inside itself"
  is_root         | "the root folder can't be made, moved, replaced or removed"
  append_only     | "the file can only be added to at its end"
  sealed          | "the file is sealed"
  not_sealed      | "the file isn't sealed, so it has no retention date"
  no_period       | "no folder above the file has a retention period"
  earlier_date    | "that date is earlier than the one that it would replace"
  not_due         | "the file's retention date hasn't passed"
  held            | "it's under a hold"
  no_such_hold    | "there's no hold of that name, or it isn't listed on that path"
  bad_hold_name   | "a hold's name has 1 to 255 bytes, none of them zero"
  no_space        | "the volume is full"
  not_a_volume    | "that isn't the image of a volume in this format"
  damaged         | "the volume is damaged"
}

Problem is Shown {
  fn text(self) -> Text { @message }
}
