// The files that a survey can save.
import io
import ./label_raster
import ./picture
import ./space_table
import ./survey { Survey }

pub table Kind | option: LogLine | needs_raster: Bool {
  picture      | "--picture"     | false
  csv          | "--csv"         | true
  labels       | "--labels"      | true
}

pub data Output { kind: Kind, path: Path }

// Fails with an io.Error.
pub fn Output.save(self, survey: Survey) {
  match (@kind, survey.listing) {
    (:picture, listing) =>
      io.save(@path, picture.draw(survey.grid, survey.answer, survey.tiles, listing).text())
    (:csv, some(listing)) => io.save(@path, space_table.csv(listing))
    (:labels, some(listing)) =>
      io.save(@path, label_raster.text(survey.grid, survey.answer, listing))
    (:csv | :labels, none) => panic("a symbol map refuses a raster's outputs")
  }
}
