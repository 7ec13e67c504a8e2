import unicode
import ./samples { Patchy, listing_of, raster_of, raster_text }
import ./single_machine

expect csv(listing_of("..")) == "space,cells,m2,west,south,east,north,cut\n"

expect csv(listing_of(".....\n.ppp.\n.p...\n....p")).lines()[1..]
  == ["1,4,400.00,10.00,10.00,40.00,30.00,no", "2,1,100.00,40.00,0.00,50.00,10.00,yes"]

fn expect_aligned(listing: Listing) {
  rows = csv(listing).lines().map(line => line.split(',').map(cell => copy cell))
  expect aligned(listing) == unicode.format_table(rows, List.filled(8, unicode.Align.right))
}

test "the table is the CSV, laid out like the report's other tables" (map: Patchy) {
  expect_aligned(listing_of(map.drawing()))
}

test "a column fits its longest entry, on either side of zero" (map: Patchy, offset: u8) {
  raster = raster_of(raster_text(map.drawing()).replace("corner 0", "corner -{offset}"), "1")
  expect_aligned(Listing.new(raster.grid, single_machine.measure(raster.grid), raster.header, 0))
}
