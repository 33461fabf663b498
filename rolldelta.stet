// Brings old bytes up to date by sending mostly what changed.

pub module

import ./core/differ
import ./core/digest
import ./core/patcher
import ./core/signature
import ./core/signature_reader
import ./core/signer

pub type BlockSize = signer.BlockSize
pub type Signer<n> = signer.Signer<n>

pub type Signature<n> = signature.Signature<n>
pub type SignatureReader<n> = signature_reader.SignatureReader<n>
pub type SignatureError = signature_reader.SignatureError

pub trait Digest = digest.Digest
pub type Differ<n, D: Digest> = differ.Differ<n, D>

pub type FetchSize = patcher.FetchSize
pub type Patcher<D: Digest> = patcher.Patcher<D>
pub type PatchError = patcher.PatchError
