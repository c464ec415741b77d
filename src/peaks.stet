// Finds the most devices that make an attempt in any one window, as the attempts come. A replay can
// have a thousand for each device, which is too many to keep for `bursts.most_devices`.
import ./bursts { Window }
import ./events { Version }

// How many devices are in the window now, and the most that ever were.
pub type Tally { now: Int = 0, pub readonly peak: Int = 0 }

type Hit { device: Size, at: Duration }

// `versions` has each device's version, and `latest` its last attempt, if that's in the window.
pub type Peaks {
  window: Window,
  versions: [Version],
  latest: List<Duration?>,
  recent: Deque<Hit> = Deque(),
  pub readonly by_version: List<Tally>,
  pub readonly all: Tally = Tally {},
}

pub fn Peaks.new(versions: [Version], version_count: Size, window: Window) -> Peaks {
  Peaks {
    window,
    versions,
    latest: List.filled(versions.size, none),
    by_version: List.filled(version_count, Tally {}),
  }
}

// The attempts have to come in order of time.
pub fn Peaks.add(edit self, device: Size, at: Duration) {
  while @recent.first() is some(oldest) and at - oldest.at >= @window {
    if @latest[oldest.device] == oldest.at {
      @latest[oldest.device] = none
      @count(oldest.device, -1)
    }

    @recent.pop_front()
  }

  if @latest[device] == at { return }
  if @latest[device] is none { @count(device, 1) }
  @latest[device] = at
  @recent.push_back(Hit { device, at })

  // Only a device's latest attempt matters, so devices in a tight loop needn't fill the memory.
  if @recent.size > 2 * @latest.size { @recent.retain(hit => @latest[hit.device] == hit.at) }
}

fn Peaks.count(edit self, device: Size, change: Int) {
  @by_version[@versions[device]].add(change)
  @all.add(change)
}

fn Tally.add(edit self, change: Int) {
  @now += change
  @peak = max(@peak, @now)
}
