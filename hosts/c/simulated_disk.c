#include "simulated_disk.h"

#include <dirent.h>
#include <errno.h>
#include <limits.h>
#include <signal.h>
#include <stdio.h>
#include <stdlib.h>
#include <sys/resource.h>
#include <sys/stat.h>
#include <unistd.h>
#include "machine.h"

static char folder[PATH_MAX / 2];
static struct rlimit usual_limit;
static volatile sig_atomic_t has_failed;

static void (*before_sync)(void);
// The file that's being made safe, or -1.
static int syncing = -1;

static struct {
  bool is_name_safe;
  off_t safe_size;
  int safe_parts;
  int parts_until_full, failing_part;
  size_t room;
} disk;

static void insist(bool is_done) {
  if (is_done) return;
  perror("Simulated disk");
  abort();
}

// Finds the path of the one file in the folder, and returns false if there's none.
static bool find_record(char path[PATH_MAX]) {
  DIR *names = opendir(machine_record_folder());
  insist(names);
  struct dirent *entry;
  while ((entry = readdir(names)) && entry->d_name[0] == '.') {}
  if (entry) snprintf(path, PATH_MAX, "%s/%s", folder, entry->d_name);
  closedir(names);
  return entry != NULL;
}

static void remove_folder(void) {
  simulated_disk_erase();
  rmdir(folder);
}

static void note_full(int signal_number) {
  (void)signal_number;
  has_failed = true;
}

const char *machine_record_folder(void) {
  if (folder[0]) return folder;
  snprintf(folder, sizeof folder, "%s/envelopes-XXXXXX", getenv("TMPDIR") ? getenv("TMPDIR") : P_tmpdir);
  insist(mkdtemp(folder) && getrlimit(RLIMIT_FSIZE, &usual_limit) == 0);
  insist(sigaction(SIGXFSZ, &(struct sigaction){.sa_handler = note_full}, NULL) == 0);
  atexit(remove_folder);
  return folder;
}

void simulated_disk_erase(void) {
  char path[PATH_MAX];
  while (find_record(path)) insist(remove(path) == 0);
  disk.is_name_safe = false;
  disk.safe_size = disk.safe_parts = 0;
  simulated_disk_mend();
}

void simulated_disk_plan_full(int parts, size_t room) {
  disk.parts_until_full = parts;
  disk.room = room;
}

void simulated_disk_plan_error(int part) { disk.failing_part = part; }

bool simulated_disk_has_failed(void) { return has_failed; }

void simulated_disk_mend(void) {
  insist(setrlimit(RLIMIT_FSIZE, &usual_limit) == 0);
  disk.parts_until_full = disk.failing_part = -1;
  has_failed = false;
}

void simulated_disk_before_sync(void (*step)(void)) { before_sync = step; }

void simulated_disk_lose_power(Loss loss) {
  if (syncing >= 0) close(syncing);
  syncing = -1;

  char path[PATH_MAX];
  if (!find_record(path)) return;
  if (loss == KEEPS_NONE && !disk.is_name_safe) {
    simulated_disk_erase();
    return;
  }

  struct stat status;
  insist(stat(path, &status) == 0);
  off_t unsafe = status.st_size > disk.safe_size ? status.st_size - disk.safe_size : 0;
  disk.safe_size = status.st_size - (loss == KEEPS_NONE ? unsafe : loss == KEEPS_HALF ? unsafe / 2 : 0);
  insist(truncate(path, disk.safe_size) == 0);
}

// The linker takes this in place of the C library's.
int fsync(int file) {
  syncing = file;
  if (before_sync) before_sync();
  syncing = -1;

  struct stat status;
  insist(fstat(file, &status) == 0);
  if (S_ISDIR(status.st_mode)) {
    disk.is_name_safe = true;
    return 0;
  }

  bool has_grown = status.st_size > disk.safe_size;
  if (has_grown && disk.safe_parts + 1 == disk.failing_part) {
    has_failed = true;
    errno = EIO;
    return -1;
  }

  disk.safe_size = status.st_size;
  disk.safe_parts += has_grown;
  if (disk.safe_parts == disk.parts_until_full) {
    insist(setrlimit(RLIMIT_FSIZE, &(struct rlimit){disk.safe_size + disk.room, usual_limit.rlim_max}) == 0);
  }
  return 0;
}
