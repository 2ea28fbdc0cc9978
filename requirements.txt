# files: legacy/last_pier.py
