// What the page calls things.
import ./rules/breed { Line, Mother, Name, Stock }
import ./rules/harvest { Shares }
import ./rules/worker { Job, Posture }

const flowers = """
  Aster Basil Betony Borage Briar Bryony Campion Catkin Cherry Chicory Clover Comfrey Cowslip
  Crocus Dahlia Daisy Damson Fennel Flax Gorse Hazel Heather Holly Hyssop Iris Ivy Jasmine Laurel
  Lilac Linden Lupin Mallow Maple Marigold Medlar Mint Myrtle Nettle Olive Pansy Peony Poppy
  Primrose Quince Rosemary Rowan Rue Saffron Sage Sloe Sorrel Tansy Teasel Thistle Thyme Vetch
  Viola Willow Yarrow
  Acacia Acorn Alder Almond Alyssum Amaranth Anemone Angelica Apple Apricot Arnica Ash Aspen
  Azalea Balsam Barley Beech Begonia Bergamot Birch Blossom Bluebell Bracken Bramble Calla
  Camellia Caraway Cassia Cedar Chervil Chestnut Cicely Clary Clematis Clove Cosmos Currant
  Cypress Daphne Dill Elm Erica Fern Fig Foxglove Freesia Fuchsia Gardenia Gentian Ginger Harebell
  Hawthorn Hibiscus Honesty Hyacinth Indigo Jonquil Juniper Larch Larkspur Lavender Lily Lobelia
  Lotus Lovage Magnolia Marjoram Melilot Mimosa Moss Mulberry Nigella Nutmeg Orchid Parsley Peach
  Pear Petunia Phlox Pippin Plum Posy Reed Rose Salvia Senna Sesame Snowdrop Spruce Sumac Tamarisk
  Thrift Trefoil Tulip Valerian Verbena Veronica Violet Wisteria Woodruff Zinnia
  """
const worker_names: List<Text> = flowers.words().list().map(name => "{name}")

pub fn worker_name(name: Name) -> Text { worker_names[name] }

// Each name has a flower of its own.
claim worker_names.size == breed.name_count
claim every i, flower in worker_names { not worker_names[..i].has(flower) }

pub table queen_name(line: Line) -> Str {
  :golden => "Aurelia"
  :silver => "Selene"
  :copper => "Ember"
}

pub table queen_story(line: Line) -> Str {
  :golden => "A sound, golden queen. Her daughters are sweet and drowsy: they fetch up to 2 drops a day, and eat nothing at a harvest."
  :silver => "Delicate, but the hive's smell clings to her. Her daughters are inquisitive: they fetch up to 4 drops a day, and eat one each at a harvest."
  :copper => "Hard to hurt, and hard to disguise. Her daughters are fiery and restless: they fetch up to 5 drops a day, and eat two each at a harvest."
}

pub table hive_name(stock: Stock) -> Str {
  :cottage => "The cottage skep"
  :orchard => "The orchard box"
  :forest  => "The hollow oak"
  :soot    => "The old chimney"
}

pub table hive_story(stock: Stock) -> Str {
  :cottage => "Mild bees, and one door."
  :orchard => "Slow walkers, with guards on two porches."
  :forest  => "Wild bees. News takes the long way round."
  :soot    => "Two fierce households that seldom meet."
}

pub fn mother_name(mother: Mother) -> Str {
  if mother is :new_queen(line) { queen_name(line) } else { "the old queen" }
}

pub table job_name(job: Job) -> Str {
  :nurse     => "Nurse"
  :house_bee => "House bee"
  :guard     => "Guard"
}

pub table verdict(posture: Posture) -> Str {
  :hostile => "Hostile: would sting the queen"
  :wary    => "Wary: would nip the queen"
  :calm    => "Calm: accepts the queen"
  :devoted => "Devoted: adores the queen"
}

pub table posture_signs(posture: Posture) -> Str {
  :hostile => "Wings flared and sting out. She rejects the queen."
  :wary    => "Blue wings in a V. She still rejects the queen, but only just."
  :calm    => "Wings folded. She accepts the queen."
  :devoted => "Wings folded and tail wagging. The queen smells like home."
}

pub fn drops(count: Int) -> Text { count.with_noun("drop", "drops") }

pub fn forecast(shares: Shares) -> Text {
  if shares.kept + shares.eaten == 0 { return "This piece has no honey." }
  "You'd get {drops(shares.kept)}, and {shares.eaten} would be eaten."
}
