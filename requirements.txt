# files: legacy/model_points.py
