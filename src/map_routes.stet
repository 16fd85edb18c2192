// The route that describes the memory map.
import json { Json }
import server/http { SignedIn }
import server/verbs { Verbs }
import ./memory_map { Area, Protected }
import ./wire { hex, HexAddress }

pub fn add_routes(edit router: http.Router<Text>) { router.read("GET /map", show) }

data AreaView { kind: Text, address: HexAddress, size: Int, sector_size: Int }
data ProtectedRangeView { name: Text, address: HexAddress, size: Int }

data MapView is Json {
  size: Int,
  erased_byte: u8,
  areas: List<AreaView>,
  protected: List<ProtectedRangeView>,
}

fn show(_: SignedIn<Text>) -> MapView {
  MapView {
    size: memory_map.flash_size,
    erased_byte: memory_map.erased,
    areas: Area.all.map(area => AreaView {
      kind: area.name,
      address: hex(area.start),
      size: area.end - area.start,
      sector_size: area.sector_size,
    }),
    protected: Protected.all.map(range => ProtectedRangeView {
      name: range.name,
      address: hex(range.start),
      size: range.end - range.start,
    }),
  }
}
