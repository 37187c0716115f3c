// One robot's log on the server, with what has been downloaded from it so far.
import ./cache { Cache }
import ./clip { Clip, Tolerance, Window }
import ./log_server { LogServer }

pub type RobotLog { server: LogServer, robot: Text, cache: Cache }

pub fn RobotLog.new(server: LogServer, robot: Str) -> RobotLog {
  RobotLog { server, robot, cache: Cache() }
}

pub fn RobotLog.cut(edit self, window: Window, tolerance: Tolerance) -> Clip {
  listed = @server.manifest(@robot)
  clip.cut(listed.startups(), window, tolerance, span => {
    var bytes = List<u8>()
    for piece in listed.pieces(span) {
      bytes += @cache.read(piece, missing => @server.download(@robot, missing))
    }

    bytes
  })
}
