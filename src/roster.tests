test "a hand has a lineup just if it has at most 16 different sites" {
  count = each(15, 16, 17, 24)
  map = Atlas.new(Trails { place_count: 24, segments: [] })
  sites: List<Place> = List.filled_by(count, place => place)
  deck = [
    Card { name: "", sites: copy sites[..12] },
    Card { name: "", sites: sites[2..].reversed() },
  ]
  roster = Roster.of_hand(map, deck, [0, 1])
  expect (roster is :few(_)) == (count <= 16)
  expect roster.places().sorted() == sites
}
