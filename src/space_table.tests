import unicode
import ./samples { Patchy, listing_of }

expect csv(listing_of("..")) == "space,cells,m2,west,south,east,north,cut\n"

expect csv(listing_of(".....\n.ppp.\n.p...\n....p")).lines()[1..]
  == ["1,4,400.00,10.00,10.00,40.00,30.00,no", "2,1,100.00,40.00,0.00,50.00,10.00,yes"]

test "the table is the CSV, laid out like the report's other tables" (map: Patchy) {
  listing = listing_of(map.drawing())
  rows = csv(listing).lines().map(line => line.split(',').map(cell => copy cell))
  expect aligned(listing) == unicode.format_table(rows, List.filled(8, unicode.Align.right))
}
