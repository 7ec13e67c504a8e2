// The files that a survey can save.

pub table Kind | option: LogLine | needs_raster: Bool {
  picture      | "--picture"     | false
  csv          | "--csv"         | true
  labels       | "--labels"      | true
}

pub data Output { kind: Kind, path: Path }
