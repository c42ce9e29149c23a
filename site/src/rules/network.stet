// The made-up railway: a double-track main line, and three single-track branches.

pub table Station | title: Str {
  praha           | "Praha"
  jasenec         | "Jasenec"
  brno            | "Brno"
  lipnicka        | "Lipnička"
  mlynce          | "Mlýnce"
  dubova          | "Dubová"
  kamenny_brod    | "Kamenný Brod"
  olsany          | "Olšany"
  breziny         | "Březiny"
  svata_anna      | "Svatá Anna"
  lazne_vresna    | "Lázně Vřesná"
  hute            | "Hutě"
  cerna_skala     | "Černá Skála"
}

pub table Line | title: Str {
  main         | "Main line"
  river        | "River line"
  spa          | "Spa line"
  mountain     | "Mountain line"
}

// The track between two neighboring stations. `minutes` is the published running time, and
// a late train can do it in `fastest`.
pub table Section | line: Line | near: Station | far: Station  | minutes: Int | fastest: Int {
  main_1          | :main      | :praha        | :jasenec      | 64           | 62
  main_2          | :main      | :jasenec      | :brno         | 52           | 50
  river_1         | :river     | :jasenec      | :lipnicka     | 10           | 10
  river_2         | :river     | :lipnicka     | :mlynce       | 10           | 10
  river_3         | :river     | :mlynce       | :dubova       | 11           | 10
  river_4         | :river     | :dubova       | :kamenny_brod | 13           | 12
  spa_1           | :spa       | :jasenec      | :olsany       | 9            | 9
  spa_2           | :spa       | :olsany       | :breziny      | 11           | 10
  spa_3           | :spa       | :breziny      | :svata_anna   | 11           | 10
  spa_4           | :spa       | :svata_anna   | :lazne_vresna | 12           | 11
  mountain_1      | :mountain  | :dubova       | :hute         | 9            | 9
  mountain_2      | :mountain  | :hute         | :cerna_skala  | 12           | 11
}

claim every section: Section { 0 < section.fastest <= section.minutes }

// A down train runs from each section's near end to its far end, which is away from Praha.
pub type Direction = down | up

pub fn Section.is_single_track(self) -> Bool { @line != :main }

// The line's sections, in the order that a train runs through them.
pub fn Line.sections(self, direction: Direction) -> List<Section> {
  sections = Section.all.filter(section => section.line == self)
  if direction == :down { sections } else { sections.reversed() }
}

pub fn Line.stations(self, direction: Direction) -> List<Station> {
  sections = @sections(:down)
  var stations: List<Station> = [sections[0].near]
  stations.append(sections.map(section => section.far))
  if direction == :down { stations } else { stations.reversed() }
}

expect Line.mountain.stations(:up) == [:cerna_skala, :hute, :dubova]

test "each section begins where the one before it ends" (line: Line) {
  sections = line.sections(:down)
  for i in 1..sections.size { expect sections[i].near == sections[i - 1].far }
}
