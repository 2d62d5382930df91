// Plants and crosses as the gardener sees them. Nothing here holds a gene.
import ./packets { Packet }
import ./petals { Bloom }

// A kept seedling is known by how many were kept before it.
pub type PlantId = packet(Packet) | kept(Size)

const names = """
  Aoi Hana Kiku Momo Sora Ume Yuri Nami Rin Fuji Emi Tomo Jun Iko Beni Gin
  Chiyo Waka Dai Oto Suzu Kaze Mio Haru Aki Niji Ren Saya Taki Yume Kumo Ito
  Mari Hoshi Natsu Ruri Sumi Tama Uta Yuki Asa Kiri Midori Nagi Riku Shio Toki Fuyu
  """.words()
  .list()

// Once the names run out, they come round again with a number.
pub fn PlantId.has_number(self) -> Bool { self is :kept(index) and index >= names.size }

pub fn PlantId.label(self) -> Text {
  match self {
    :packet(packet) => packet.label
    :kept(index) if not @has_number() => names[index]
    :kept(index) => "{names[index % names.size]} {index / names.size + 1}"
  }
}

expect [0, 47, 48, 97].map(index => PlantId.kept(index).label())
  == ["Aoi", "Fuyu", "Aoi 2", "Hana 3"]

expect [47, 48].map(index => PlantId.kept(index).has_number()) == [false, true]

pub data Plant { id: PlantId, bloom: Bloom }

// What is written down once all the seedlings of a cross have bloomed.
pub data Record { mother: Plant, father: Plant, blooms: List<Bloom> }

pub fn title(mother: Plant, father: Plant) -> Text { "{mother.id.label()} × {father.id.label()}" }
pub fn Record.title(self) -> Text { title(@mother, @father) }

pub fn Record.has_parent(self, id: PlantId) -> Bool { @mother.id == id or @father.id == id }

pub fn Record.is_cross_of(self, a: PlantId, b: PlantId) -> Bool {
  (@mother.id == a and @father.id == b) or (@mother.id == b and @father.id == a)
}
