// A rate-paced transport for very large files on a fast link with a long round trip.

pub module

must only panic explicitly

import ./image
import ./label
import ./core/pacer
import ./core/receiver
import ./core/report
import ./core/sender
import ./store
import ./core/wire

pub type Image = image.Image
pub type BlockSize = image.BlockSize
pub type Label = label.Label
pub type BadName = label.BadName
pub type Rate = pacer.Rate

pub type Sender = sender.Sender
pub type SenderSettings = sender.SenderSettings
pub type SenderStats = sender.SenderStats
pub type Outcome = sender.Outcome
pub type Refusal = wire.Refusal
pub type AlreadyAdded = sender.AlreadyAdded
pub type ShortRead = sender.ShortRead

pub type Receiver<S: Store> = receiver.Receiver<S>
pub type ReceiverSettings = receiver.ReceiverSettings
pub type ReceiverStats = receiver.ReceiverStats
pub type Room = report.Room

pub trait Store = store.Store
pub type Written = store.Written
pub type Handover = store.Handover
