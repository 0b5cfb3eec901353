// Writes an import's rows to its batch, and then says how the import ended.
import io
import unix { Process }
import ./batches { Line, Start }
import ./book { Book }
import ./cutoff { Pin }
import ./entries { Entry }
import ./open_batch { OpenBatch }
import ./records

pub unique type Writer {
  files: OpenBatch,
  encoder: records.Encoder<Line>,
  pub readonly rows: Int = 0,
}

pub fn begin(book: Book, take pin: Pin, source: Str) -> Writer {
  var writer = Writer { files: open_batch.begin(book, pin), encoder: records.Encoder.new() }
  writer.encoder.add(Line.start(Start { source, at: Clock.now(), pid: Process.pid() }))
  writer.flush()
  writer
}

pub fn Writer.batch_number(self) -> Int { @files.batch.number }

pub fn Writer.add(edit self, entry: Entry) {
  @encoder.add(Line.entry(entry))
  @rows += 1
}

pub fn Writer.flush(edit self) { @files.append(@encoder.take_lines()) }

pub fn Writer.complete(take self) {
  // The rows are synced before anything else is saved, and none are written after that.
  claim before OpenBatch.add_file(_, _, _, _) { io.File.sync returned _ }
  claim before OpenBatch.append(_, _) { not io.File.sync called }

  // The register says that it's complete, and never does so before the receipt.
  spec batch = (old self).files.batch
  claim before OpenBatch.add_file(_, folder, name, _) {
    (folder == batch.folder and name == batch.receipt_name())
      or OpenBatch.add_file(folder: batch.folder, name: batch.receipt_name()) returned _
  }

  claim if succeeds {
    OpenBatch.add_file(folder: batch.register, name: batch.completed_name()) returned _
  }

  @flush()
  @files.sync_rows()
  @files.save_receipt(:completed(@encoder.checksum()))
  @files.mark_completed()
}

pub fn Writer.reject(take self, reason: Str) {
  spec batch = (old self).files.batch
  claim before OpenBatch.add_file(_, folder, name, _) {
    folder == batch.folder and name == batch.receipt_name()
  }

  @flush()
  @files.save_receipt(:rejected(reason))
}
