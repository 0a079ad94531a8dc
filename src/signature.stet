// Who entered something, and when by the server's clock.
import json { Json }

pub data Signature { by: Text, at: Moment }
pub Signature is Json
