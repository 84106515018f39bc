// A bus belongs to one user. Its folder is usually private, but may have been made by someone else,
// so both ends ask the kernel who they're talking to.
import net
import unix

pub fn is_own_user(socket: net.Conn) -> Bool {
  Sockets.peer_credentials(socket) is :known(peer) and peer.user == Process.user()
}
