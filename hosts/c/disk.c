#include "disk.h"

#include <errno.h>
#include <fcntl.h>
#include <inttypes.h>
#include <limits.h>
#include <stdio.h>
#include <stdlib.h>
#include <sys/stat.h>
#include <unistd.h>
#include "machine.h"

static int open_record(uint64_t job, int flags) {
  char path[PATH_MAX];
  if (snprintf(path, sizeof path, "%s/%" PRIu64 ".record", machine_record_folder(), job) >= (int)sizeof path) {
    errno = ENAMETOOLONG;
    return -1;
  }
  return open(path, flags, 0600);
}

// Closes a file, and passes on whether the work on it was done, with errno as that left it.
static bool finish(int file, bool is_done) {
  int error = errno;
  close(file);
  errno = error;
  return is_done;
}

static bool read_all(int file, uint8_t *data, size_t size) {
  while (size > 0) {
    ssize_t count = read(file, data, size);
    if (count < 0 && errno == EINTR) continue;
    if (count == 0) errno = EIO;
    if (count <= 0) return false;
    data += count;
    size -= count;
  }
  return true;
}

static bool write_all(int file, const uint8_t *data, size_t size) {
  while (size > 0) {
    ssize_t count = write(file, data, size);
    if (count < 0 && errno == EINTR) continue;
    if (count < 0) return false;
    data += count;
    size -= count;
  }
  return true;
}

bool disk_read(uint64_t job, uint8_t **data, size_t *size) {
  *data = NULL;
  *size = 0;
  int file = open_record(job, O_RDONLY);
  // If the folder is missing too, the record may be on a disk that hasn't been mounted.
  if (file < 0) return errno == ENOENT && access(machine_record_folder(), F_OK) == 0;

  struct stat status;
  if (fstat(file, &status) != 0) return finish(file, false);
  uint8_t *contents = malloc(status.st_size + 1);
  if (!contents || !read_all(file, contents, status.st_size)) {
    free(contents);
    return finish(file, false);
  }
  *data = contents;
  *size = status.st_size;
  return finish(file, true);
}

bool disk_keep(uint64_t job, size_t size) {
  int file = open_record(job, O_WRONLY | O_CREAT);
  if (file < 0 || !finish(file, ftruncate(file, size) == 0 && fsync(file) == 0)) return false;

  // A new file isn't safe until its folder's list of names is.
  int folder = open(machine_record_folder(), O_RDONLY);
  return folder >= 0 && finish(folder, fsync(folder) == 0);
}

bool disk_add(uint64_t job, const uint8_t *data, size_t size) {
  int file = open_record(job, O_WRONLY | O_APPEND);
  return file >= 0 && finish(file, write_all(file, data, size) && fsync(file) == 0);
}
