// Rows as earlier builds saved them. Keep these for as long as a data folder or a backup has any.
part of state

pub Bench is store.Row {
  version = 2
  fn upgrade(take old: BenchV1) -> Bench { old.upgraded() }
}

data FlashV1 { image: Text, sectors: List<ErasableSector>, started: Stamp }

data BenchV1 {
  image: Text?,
  revision: Text,
  registered: Stamp,
  recorded: Stamp,
  flashing: FlashV1? = none,
  cancelled_sectors: List<ErasableSector> = [],
}

pub BenchV1 is store.Row

// An open flash had all of the unsure sectors, and `cancelled_sectors` only counted with none open.
fn BenchV1.upgraded(self) -> Bench {
  Bench {
    image: @image,
    revision: @revision,
    registered: @registered,
    recorded: @recorded,
    flashing: @flashing.map(flash => Flash { image: flash.image, started: flash.started }),
    unsure: if @flashing is some(flash) { flash.sectors } else { @cancelled_sectors },
  }
}
