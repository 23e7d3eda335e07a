// The ways in which a drawn run treats a tab's calls.
import test_server

pub type Network = fine | late_replies | late_requests | lost_reply | no_replies | offline

pub table mode_of(network: Network) -> test_server.NetworkMode {
  :fine          => :ok
  :late_replies  => :late_reply(3s)
  :late_requests => :late_request(3s)
  :lost_reply    => :lost_reply(1)
  :no_replies    => :lost_reply(test_server.every_time)
  :offline       => :offline
}
