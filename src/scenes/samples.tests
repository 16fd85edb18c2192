// The sample pieces and images that scenes start from. A name means the same bytes in every scene.
import server/scenarios { Reply, TestClient }
import ../flash_model { Dot }
import ../sample_files { file_a, file_of }
import ./requests { compose, register, upload, upload_file }

fn upload_sample(team: TestClient, name: Str) -> Reply {
  match name {
    // "summer" and "winter" differ in one byte, and "ice" is in the next sector.
    "summer" => upload(team, name, "tuning", [(0x1E_0000, [1, 2])])
    "winter" => upload(team, name, "tuning", [(0x1E_0000, [1, 3])])
    "ice" => upload(team, name, "tuning", [(0x1E_1000, [4])])

    // These use two sectors. "wet" differs from "base" in the first, and "snow" in the second.
    "base" => upload(team, name, "tuning", [(0x1E_0000, [1]), (0x1E_1000, [1])])
    "wet" => upload(team, name, "tuning", [(0x1E_0000, [2]), (0x1E_1000, [1])])
    "snow" => upload(team, name, "tuning", [(0x1E_0000, [1]), (0x1E_1000, [3])])

    // "brakes" crosses into a second sector. "road" and "track" are in the same sector as "curve",
    // and "rekeyed" is in one that has a protected range.
    "brakes" => upload(team, name, "program", [(0x3_FFFF, "go")])
    "curve" => upload(team, name, "tuning", [(0x1E_0800, "kept")])
    "road" => upload(team, name, "tuning", [(0x1E_0000, "s")])
    "track" => upload(team, name, "tuning", [(0x1E_0000, "w")])
    "rekeyed" => upload(team, name, "tuning", [(0x1F_F000, "r")])

    // "five" has its one byte where "file-a" has a 0xFF.
    "five" => upload(team, name, "tuning", [(0x1E_1000, [5])])
    "file-a" => upload_file(team, name, file_of(file_a))
    else => panic("there's no such sample")
  }
}

fn pieces_of(image: Str) -> List<Text> {
  match image {
    "frost" => ["summer", "ice"]
    "road" | "track" | "rekeyed" => ["brakes", "curve", image]
    else => [image]
  }
}

// Stores these sample images and their pieces, and registers the bench "rig" as holding the first.
// Returns the bench's record.
pub fn set_up_rig(team: TestClient, images: [Str]) -> Reply {
  for piece in Set.of(images.flat_map(image => pieces_of(image))) {
    expect upload_sample(team, piece).status() == 201
  }

  for image in images {
    expect compose(team, image, pieces_of(image)).status() == 201
  }

  register(team, "rig", images[0])
}

// Uploads each dot as a piece of its own, and combines those.
pub fn compose_dots(team: TestClient, name: Str, dots: [Dot]) -> Reply {
  pieces = List.filled_by(dots.size, i => "{name}-{i}")
  for i, dot in dots {
    uploaded = upload(team, pieces[i], dot.spot.kind, [(dot.spot.address, [dot.value.byte])])
    expect uploaded.status() == 201
  }

  compose(team, name, pieces)
}

// Who takes a step in a generated history.
pub type Team = abs | esc
