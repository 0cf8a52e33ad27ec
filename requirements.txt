# files: legacy/booking.py
