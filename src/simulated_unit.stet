// One control unit of the simulated car.
import ./input { Version }
import ./link { Block, Reply }
import ./release { Image }

type State = running(Version) | restarting(version: Version, seconds_left: Int) | erased

data Download { image: Image, received: Size }

pub type SimulatedUnit {
  has_spare: Bool,
  restart_seconds: Int,
  state: State,
  kept: Version?,  // the software that it still holds beside the download
  download: Download? = none,
}

pub fn SimulatedUnit.new(version: Version, has_spare: Bool, restart_seconds: Int) -> SimulatedUnit {
  SimulatedUnit { has_spare, restart_seconds, state: :running(version), kept: version }
}

pub fn SimulatedUnit.is_running(self) -> Bool { @state is :running(_) }

pub fn SimulatedUnit.report(self) -> Reply {
  match @state {
    :running(version) => :running(version)
    :restarting(_, _) => :restarting
    :erased => :failed
  }
}

pub fn SimulatedUnit.write(edit self, block: Block) -> Reply {
  if block.at == 0 { @begin_download(block.image) }
  edit download = @download else return :failed
  if download.image != block.image or block.at > download.received { return :failed }
  download.received = block.at + block.size
  :stored
}

fn SimulatedUnit.begin_download(edit self, image: Image) {
  if not @has_spare {
    @state = :erased
    @kept = none
  } else if @state is :running(version) {
    @kept = version
  }

  @download = Download { image, received: 0 }
}

pub fn SimulatedUnit.restart(edit self, version: Version) -> Reply {
  if @state is :running(current) | :restarting(current, _) and current == version {
    return @report()
  }

  if not @holds(version) { return :failed }
  @state = :restarting(version, @restart_seconds)
  :restarting
}

fn SimulatedUnit.holds(self, version: Version) -> Bool {
  if @kept == version { return true }
  @download is some(download)
    and download.image.version == version
    and download.received == download.image.bytes
}

// A transfer can't be resumed once a gateway on its way has gone down.
pub fn SimulatedUnit.lose_connection(edit self) {
  if @download is some(download) and download.received < download.image.bytes { @download = none }
}

pub fn SimulatedUnit.next_second(edit self) {
  :restarting(version, seconds_left) = @state else return
  @state = if seconds_left > 1 { :restarting(version, seconds_left - 1) } else { :running(version) }
}
