// One control unit of the simulated car.
import ./car { Unit }
import ./faults { Fault }
import ./input { Version }
import ./link { Block, Reply }
import ./release { Image }

type State =
  | running(Version)
  | restarting(version: Version, seconds_left: Int)
  | crashed(Version)
  | erased

pub data Download { image: Image, received: Size = 0 }

pub type SimulatedUnit {
  has_spare: Bool,
  restart_seconds: Int,
  state: State,
  kept: Version?,  // the software that it still holds beside the download
  pub readonly download: Download?,
  is_receiving: Bool = false,  // whether it has had a block in this second
  faults: List<Fault>,
  images_received: Int = 0,
}

// Keeps the faults that strike this unit.
pub fn SimulatedUnit.new(unit: Unit, faults: [Fault]) -> SimulatedUnit {
  SimulatedUnit {
    has_spare: unit.has_spare,
    restart_seconds: unit.restart_seconds,
    state: :running(unit.version),
    kept: unit.version,
    download: unit.spare.map(spare => {
      Download {
        image: Image { version: spare.version, bytes: spare.bytes },
        received: spare.loaded,
      }
    }),
    faults: faults.filter(fault => fault.unit() == unit.name),
  }
}

pub fn SimulatedUnit.is_silent(self, second: Int) -> Bool {
  @faults.any(fault => fault is :silence(silence) and silence.lasts_over(second))
}

pub fn SimulatedUnit.is_running(self) -> Bool { @state is :running(_) }

pub fn SimulatedUnit.report(self) -> Reply {
  match @state {
    :running(version) => :running(version)
    :restarting(_, _) => :restarting
    :crashed(_) | :erased => :failed
  }
}

pub fn SimulatedUnit.write(edit self, block: Block) -> Reply {
  @is_receiving = true
  if block.at == 0 { @begin_download(block.image) }
  edit download = @download else return :failed
  if download.image != block.image or block.at > download.received { return :failed }
  download.received = block.at + block.size
  if download.received < download.image.bytes { return :stored }

  @images_received += 1
  count = @images_received
  if @faults.any(fault => fault is :damaged_image(damage) and count <= damage.times) {
    @download = none
    return :failed
  }

  :stored
}

fn SimulatedUnit.begin_download(edit self, image: Image) {
  if not @has_spare {
    @state = :erased
    @kept = none
  } else if @state is :running(version) {
    @kept = version
  }

  @download = Download { image }
}

pub fn SimulatedUnit.restart(edit self, version: Version) -> Reply {
  if @state is :running(current) | :restarting(current, _) | :crashed(current)
      and current == version {
    return @report()
  }

  if not @holds(version) { return :failed }
  @state = :restarting(version, @restart_seconds)
  :restarting
}

fn SimulatedUnit.holds(self, version: Version) -> Bool {
  if @kept == version { return true }
  @download is some(download)
    and download.image.version == version
    and download.received == download.image.bytes
}

// A transfer can't be resumed once a gateway on its way has gone down. But a spare keeps a load
// that was paused.
pub fn SimulatedUnit.lose_connection(edit self) {
  if @has_spare and not @is_receiving { return }
  if @download is some(download) and download.received < download.image.bytes { @download = none }
}

pub fn SimulatedUnit.next_second(edit self) {
  @is_receiving = false
  :restarting(version, seconds_left) = @state else return
  @state = if seconds_left > 1 {
    :restarting(version, seconds_left - 1)
  } else if @faults.any(fault => fault is :wont_start(crash) and crash.version == version) {
    :crashed(version)
  } else {
    :running(version)
  }
}
