// Brings old bytes up to date by sending mostly what changed.

pub module

import ./core/signer

pub type BlockSize = signer.BlockSize
pub type Signer<n> = signer.Signer<n>
