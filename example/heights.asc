ncols 110
nrows 76
xllcorner 0
yllcorner 0
cellsize 1
3.26 3.27 3.28 3.29 3.30 3.31 3.33 3.34 3.36 3.38 3.40 3.42 3.44 3.46 3.48 3.51 3.53 3.56 3.58 3.61 3.63 3.66 3.68 3.71 3.73 3.76 3.78 3.81 3.83 3.85 3.87 3.89 3.91 3.93 3.95 3.96 3.98 3.99 4.01 4.02 4.03 4.04 4.04 4.05 4.06 4.06 4.06 4.07 4.07 4.07 4.07 4.07 4.07 4.07 4.06 4.06 4.06 4.06 4.06 4.06 4.06 4.06 4.06 4.06 4.06 4.06 4.07 4.07 4.08 4.09 4.09 4.10 4.11 4.13 4.14 4.15 4.17 4.19 4.20 4.22 4.24 4.27 4.29 4.31 4.33 4.36 4.39 4.41 4.44 4.46 4.49 4.52 4.54 4.57 4.59 4.61 4.64 4.66 4.68 4.70 4.72 4.74 4.76 4.78 4.79 4.81 4.82 4.83 4.85 4.86
3.27 3.28 3.28 3.29 3.31 3.32 3.33 3.35 3.36 3.38 3.40 3.42 3.44 3.46 3.48 3.51 3.53 3.56 3.58 3.61 3.63 3.66 3.68 3.71 3.73 3.76 3.78 3.81 3.83 3.85 3.88 3.90 3.92 3.94 3.95 3.97 3.99 4.00 4.01 4.03 4.04 4.05 4.05 4.06 4.07 4.07 4.08 4.08 4.08 4.08 4.08 4.08 4.08 4.08 4.08 4.08 4.08 4.08 4.07 4.07 4.07 4.07 4.07 4.07 4.07 4.08 4.08 4.08 4.09 4.10 4.10 4.11 4.12 4.13 4.15 4.16 4.18 4.19 4.21 4.23 4.25 4.27 4.29 4.31 4.34 4.36 4.39 4.42 4.44 4.47 4.50 4.53 4.55 4.58 4.60 4.62 4.64 4.67 4.69 4.71 4.73 4.75 4.76 4.78 4.80 4.81 4.83 4.84 4.85 4.86
3.28 3.29 3.29 3.30 3.31 3.33 3.34 3.35 3.37 3.39 3.40 3.42 3.44 3.46 3.49 3.51 3.53 3.56 3.58 3.61 3.63 3.66 3.68 3.71 3.73 3.76 3.78 3.81 3.83 3.85 3.88 3.90 3.92 3.94 3.96 3.98 3.99 4.01 4.02 4.03 4.05 4.06 4.07 4.07 4.08 4.09 4.09 4.09 4.10 4.10 4.10 4.10 4.10 4.10 4.10 4.10 4.09 4.09 4.09 4.09 4.09 4.09 4.09 4.09 4.09 4.09 4.09 4.10 4.10 4.11 4.11 4.12 4.13 4.14 4.15 4.17 4.18 4.20 4.21 4.23 4.25 4.27 4.29 4.32 4.34 4.37 4.40 4.43 4.46 4.49 4.52 4.55 4.57 4.60 4.62 4.64 4.66 4.68 4.70 4.71 4.73 4.75 4.77 4.79 4.80 4.82 4.83 4.85 4.86 4.87
3.29 3.30 3.30 3.31 3.32 3.33 3.35 3.36 3.37 3.39 3.41 3.43 3.45 3.47 3.49 3.51 3.53 3.56 3.58 3.60 3.63 3.66 3.68 3.71 3.73 3.76 3.78 3.81 3.83 3.86 3.88 3.90 3.92 3.94 3.96 3.98 4.00 4.01 4.03 4.04 4.05 4.07 4.08 4.08 4.09 4.10 4.10 4.11 4.11 4.11 4.11 4.11 4.11 4.11 4.11 4.11 4.11 4.11 4.11 4.11 4.10 4.10 4.10 4.10 4.10 4.11 4.11 4.11 4.11 4.12 4.13 4.13 4.14 4.15 4.16 4.17 4.19 4.20 4.22 4.24 4.25 4.28 4.30 4.32 4.35 4.38 4.41 4.45 4.49 4.52 4.56 4.59 4.62 4.64 4.66 4.68 4.69 4.70 4.71 4.73 4.74 4.76 4.77 4.79 4.81 4.83 4.84 4.86 4.87 4.88
3.30 3.31 3.32 3.32 3.33 3.34 3.35 3.37 3.38 3.40 3.41 3.43 3.45 3.47 3.49 3.51 3.53 3.56 3.58 3.60 3.63 3.65 3.68 3.71 3.73 3.76 3.78 3.81 3.83 3.86 3.88 3.90 3.92 3.94 3.96 3.98 4.00 4.02 4.03 4.05 4.06 4.07 4.08 4.09 4.10 4.11 4.12 4.12 4.12 4.13 4.13 4.13 4.13 4.13 4.13 4.13 4.13 4.13 4.12 4.12 4.12 4.12 4.12 4.12 4.12 4.12 4.12 4.12 4.13 4.13 4.14 4.14 4.15 4.16 4.17 4.18 4.19 4.21 4.22 4.24 4.26 4.28 4.31 4.33 4.37 4.40 4.45 4.49 4.54 4.59 4.63 4.67 4.70 4.72 4.74 4.74 4.74 4.74 4.74 4.75 4.76 4.77 4.78 4.80 4.81 4.83 4.85 4.86 4.88 4.89
3.32 3.32 3.33 3.33 3.34 3.35 3.36 3.37 3.39 3.40 3.42 3.43 3.45 3.47 3.49 3.51 3.53 3.56 3.58 3.60 3.63 3.65 3.68 3.70 3.73 3.76 3.78 3.81 3.83 3.86 3.88 3.90 3.93 3.95 3.97 3.99 4.01 4.02 4.04 4.06 4.07 4.08 4.09 4.10 4.11 4.12 4.13 4.13 4.14 4.14 4.14 4.15 4.15 4.15 4.15 4.15 4.14 4.14 4.14 4.14 4.14 4.14 4.14 4.13 4.13 4.14 4.14 4.14 4.14 4.14 4.15 4.16 4.16 4.17 4.18 4.19 4.20 4.22 4.23 4.25 4.27 4.29 4.32 4.35 4.39 4.44 4.50 4.56 4.63 4.70 4.76 4.81 4.84 4.86 4.86 4.85 4.83 4.81 4.80 4.79 4.78 4.79 4.79 4.81 4.82 4.84 4.85 4.87 4.88 4.90
3.33 3.33 3.34 3.34 3.35 3.36 3.37 3.38 3.39 3.41 3.42 3.44 3.46 3.47 3.49 3.51 3.54 3.56 3.58 3.60 3.63 3.65 3.68 3.70 3.73 3.76 3.78 3.81 3.83 3.86 3.88 3.90 3.93 3.95 3.97 3.99 4.01 4.03 4.05 4.06 4.08 4.09 4.10 4.11 4.12 4.13 4.14 4.15 4.15 4.15 4.16 4.16 4.16 4.16 4.16 4.16 4.16 4.16 4.16 4.16 4.15 4.15 4.15 4.15 4.15 4.15 4.15 4.15 4.15 4.16 4.16 4.17 4.17 4.18 4.19 4.20 4.21 4.22 4.24 4.26 4.28 4.30 4.33 4.38 4.43 4.50 4.58 4.67 4.77 4.86 4.95 5.01 5.05 5.06 5.05 5.01 4.97 4.92 4.87 4.84 4.82 4.81 4.81 4.82 4.83 4.84 4.86 4.87 4.89 4.90
3.34 3.35 3.35 3.36 3.36 3.37 3.38 3.39 3.40 3.41 3.43 3.44 3.46 3.48 3.50 3.52 3.54 3.56 3.58 3.60 3.63 3.65 3.68 3.70 3.73 3.75 3.78 3.81 3.83 3.86 3.88 3.90 3.93 3.95 3.97 3.99 4.01 4.03 4.05 4.07 4.08 4.10 4.11 4.12 4.13 4.14 4.15 4.16 4.16 4.17 4.17 4.17 4.18 4.18 4.18 4.18 4.18 4.18 4.17 4.17 4.17 4.17 4.17 4.17 4.17 4.17 4.17 4.17 4.17 4.17 4.17 4.18 4.18 4.19 4.20 4.21 4.22 4.23 4.25 4.26 4.29 4.32 4.36 4.41 4.48 4.57 4.68 4.81 4.95 5.09 5.20 5.29 5.34 5.34 5.31 5.24 5.15 5.06 4.98 4.91 4.87 4.84 4.83 4.83 4.84 4.85 4.86 4.88 4.90 4.91
3.36 3.36 3.36 3.37 3.37 3.38 3.39 3.40 3.41 3.42 3.44 3.45 3.47 3.48 3.50 3.52 3.54 3.56 3.58 3.61 3.63 3.65 3.68 3.70 3.73 3.75 3.78 3.80 3.83 3.86 3.88 3.90 3.93 3.95 3.97 4.00 4.02 4.04 4.05 4.07 4.09 4.10 4.12 4.13 4.14 4.15 4.16 4.17 4.18 4.18 4.18 4.19 4.19 4.19 4.19 4.19 4.19 4.19 4.19 4.19 4.19 4.19 4.19 4.18 4.18 4.18 4.18 4.18 4.18 4.19 4.19 4.19 4.20 4.20 4.21 4.22 4.23 4.24 4.26 4.27 4.30 4.33 4.38 4.45 4.54 4.66 4.81 4.99 5.18 5.36 5.52 5.63 5.69 5.68 5.62 5.51 5.38 5.24 5.11 5.00 4.93 4.88 4.85 4.84 4.84 4.85 4.87 4.88 4.90 4.92
3.37 3.37 3.38 3.38 3.39 3.39 3.40 3.41 3.42 3.43 3.44 3.46 3.47 3.49 3.50 3.52 3.54 3.56 3.58 3.61 3.63 3.65 3.68 3.70 3.73 3.75 3.78 3.80 3.83 3.86 3.88 3.90 3.93 3.95 3.98 4.00 4.02 4.04 4.06 4.08 4.09 4.11 4.12 4.14 4.15 4.16 4.17 4.18 4.19 4.19 4.20 4.20 4.21 4.21 4.21 4.21 4.21 4.21 4.21 4.21 4.21 4.20 4.20 4.20 4.20 4.20 4.20 4.20 4.20 4.20 4.20 4.21 4.21 4.21 4.22 4.23 4.24 4.25 4.26 4.28 4.31 4.35 4.41 4.49 4.61 4.76 4.95 5.18 5.42 5.65 5.85 6.00 6.06 6.05 5.95 5.80 5.61 5.42 5.25 5.10 4.99 4.92 4.87 4.86 4.85 4.86 4.87 4.89 4.91 4.92
3.39 3.39 3.39 3.39 3.40 3.40 3.41 3.42 3.43 3.44 3.45 3.46 3.48 3.49 3.51 3.53 3.55 3.57 3.59 3.61 3.63 3.65 3.68 3.70 3.73 3.75 3.78 3.80 3.83 3.85 3.88 3.90 3.93 3.95 3.98 4.00 4.02 4.04 4.06 4.08 4.10 4.12 4.13 4.14 4.16 4.17 4.18 4.19 4.20 4.20 4.21 4.22 4.22 4.22 4.22 4.22 4.23 4.23 4.22 4.22 4.22 4.22 4.22 4.22 4.22 4.21 4.21 4.21 4.21 4.21 4.22 4.22 4.22 4.23 4.23 4.24 4.25 4.26 4.27 4.30 4.33 4.37 4.44 4.53 4.67 4.85 5.08 5.35 5.64 5.92 6.16 6.33 6.40 6.38 6.26 6.06 5.83 5.59 5.37 5.19 5.05 4.95 4.90 4.87 4.86 4.87 4.88 4.89 4.91 4.93
3.40 3.40 3.40 3.41 3.41 3.42 3.42 3.43 3.44 3.45 3.46 3.47 3.48 3.50 3.51 3.53 3.55 3.57 3.59 3.61 3.63 3.65 3.68 3.70 3.73 3.75 3.78 3.80 3.83 3.85 3.88 3.90 3.93 3.95 3.98 4.00 4.02 4.04 4.06 4.08 4.10 4.12 4.14 4.15 4.17 4.18 4.19 4.20 4.21 4.22 4.22 4.23 4.23 4.24 4.24 4.24 4.24 4.24 4.24 4.24 4.24 4.24 4.24 4.23 4.23 4.23 4.23 4.23 4.23 4.23 4.23 4.23 4.24 4.24 4.24 4.25 4.26 4.27 4.28 4.31 4.34 4.38 4.46 4.56 4.72 4.92 5.17 5.47 5.79 6.10 6.37 6.56 6.64 6.61 6.47 6.25 5.98 5.71 5.46 5.25 5.09 4.98 4.91 4.88 4.87 4.87 4.88 4.90 4.91 4.93
3.42 3.42 3.42 3.42 3.42 3.43 3.43 3.44 3.45 3.46 3.47 3.48 3.49 3.50 3.52 3.54 3.55 3.57 3.59 3.61 3.63 3.66 3.68 3.70 3.73 3.75 3.78 3.80 3.83 3.85 3.88 3.90 3.93 3.95 3.98 4.00 4.02 4.05 4.07 4.09 4.11 4.12 4.14 4.16 4.17 4.19 4.20 4.21 4.22 4.23 4.23 4.24 4.25 4.25 4.25 4.25 4.26 4.26 4.26 4.26 4.26 4.25 4.25 4.25 4.25 4.25 4.25 4.25 4.25 4.25 4.25 4.25 4.25 4.25 4.26 4.26 4.27 4.28 4.29 4.31 4.35 4.39 4.47 4.58 4.73 4.94 5.21 5.52 5.85 6.17 6.45 6.64 6.73 6.69 6.55 6.32 6.04 5.75 5.49 5.27 5.10 4.99 4.92 4.88 4.87 4.87 4.88 4.90 4.92 4.93
3.43 3.43 3.43 3.43 3.44 3.44 3.45 3.45 3.46 3.47 3.48 3.49 3.50 3.51 3.53 3.54 3.56 3.57 3.59 3.61 3.63 3.66 3.68 3.70 3.73 3.75 3.78 3.80 3.83 3.85 3.88 3.90 3.93 3.95 3.98 4.00 4.03 4.05 4.07 4.09 4.11 4.13 4.15 4.16 4.18 4.19 4.21 4.22 4.23 4.24 4.25 4.25 4.26 4.26 4.27 4.27 4.27 4.27 4.27 4.27 4.27 4.27 4.27 4.27 4.27 4.26 4.26 4.26 4.26 4.26 4.26 4.26 4.26 4.27 4.27 4.28 4.28 4.29 4.30 4.32 4.35 4.40 4.47 4.58 4.73 4.93 5.18 5.48 5.80 6.11 6.37 6.56 6.64 6.61 6.47 6.25 5.98 5.71 5.46 5.25 5.09 4.98 4.91 4.88 4.87 4.87 4.88 4.90 4.92 4.94
3.45 3.45 3.45 3.45 3.45 3.45 3.46 3.46 3.47 3.48 3.49 3.50 3.51 3.52 3.53 3.55 3.56 3.58 3.60 3.62 3.64 3.66 3.68 3.70 3.73 3.75 3.78 3.80 3.83 3.85 3.88 3.90 3.93 3.95 3.98 4.00 4.03 4.05 4.07 4.09 4.11 4.13 4.15 4.17 4.18 4.20 4.21 4.23 4.24 4.25 4.26 4.26 4.27 4.28 4.28 4.28 4.29 4.29 4.29 4.29 4.29 4.29 4.29 4.28 4.28 4.28 4.28 4.28 4.28 4.28 4.28 4.28 4.28 4.28 4.28 4.29 4.29 4.30 4.31 4.33 4.36 4.40 4.46 4.56 4.69 4.87 5.10 5.36 5.65 5.92 6.16 6.33 6.40 6.38 6.25 6.06 5.83 5.59 5.37 5.18 5.05 4.95 4.90 4.87 4.86 4.87 4.88 4.90 4.92 4.94
3.46 3.46 3.46 3.46 3.47 3.47 3.47 3.48 3.48 3.49 3.50 3.50 3.51 3.53 3.54 3.55 3.57 3.58 3.60 3.62 3.64 3.66 3.68 3.70 3.73 3.75 3.77 3.80 3.82 3.85 3.88 3.90 3.93 3.95 3.98 4.00 4.03 4.05 4.07 4.09 4.12 4.14 4.16 4.17 4.19 4.21 4.22 4.23 4.25 4.26 4.27 4.27 4.28 4.29 4.29 4.30 4.30 4.30 4.30 4.30 4.30 4.30 4.30 4.30 4.30 4.30 4.30 4.29 4.29 4.29 4.29 4.29 4.29 4.29 4.30 4.30 4.31 4.31 4.32 4.34 4.36 4.40 4.45 4.53 4.64 4.79 4.98 5.19 5.43 5.66 5.86 6.00 6.07 6.05 5.95 5.80 5.61 5.42 5.24 5.10 4.99 4.92 4.87 4.86 4.86 4.87 4.88 4.90 4.92 4.94
3.48 3.48 3.48 3.48 3.48 3.48 3.48 3.49 3.49 3.50 3.51 3.51 3.52 3.53 3.55 3.56 3.57 3.59 3.61 3.62 3.64 3.66 3.68 3.70 3.73 3.75 3.77 3.80 3.82 3.85 3.88 3.90 3.93 3.95 3.98 4.00 4.03 4.05 4.07 4.10 4.12 4.14 4.16 4.18 4.20 4.21 4.23 4.24 4.25 4.27 4.28 4.29 4.29 4.30 4.31 4.31 4.31 4.32 4.32 4.32 4.32 4.32 4.32 4.32 4.32 4.31 4.31 4.31 4.31 4.31 4.31 4.31 4.31 4.31 4.31 4.31 4.32 4.32 4.33 4.35 4.36 4.39 4.43 4.50 4.58 4.70 4.84 5.01 5.19 5.37 5.53 5.64 5.69 5.68 5.62 5.50 5.37 5.23 5.10 5.00 4.92 4.88 4.85 4.84 4.85 4.86 4.88 4.90 4.92 4.95
3.50 3.50 3.49 3.49 3.50 3.50 3.50 3.50 3.51 3.51 3.52 3.52 3.53 3.54 3.55 3.57 3.58 3.59 3.61 3.63 3.65 3.66 3.69 3.71 3.73 3.75 3.78 3.80 3.82 3.85 3.87 3.90 3.93 3.95 3.98 4.00 4.03 4.05 4.07 4.10 4.12 4.14 4.16 4.18 4.20 4.22 4.23 4.25 4.26 4.27 4.29 4.30 4.30 4.31 4.32 4.32 4.33 4.33 4.33 4.33 4.34 4.34 4.34 4.33 4.33 4.33 4.33 4.33 4.33 4.33 4.32 4.32 4.32 4.32 4.33 4.33 4.33 4.34 4.34 4.35 4.37 4.39 4.42 4.47 4.53 4.62 4.72 4.84 4.97 5.10 5.22 5.30 5.34 5.34 5.30 5.23 5.14 5.05 4.97 4.91 4.86 4.84 4.83 4.83 4.84 4.86 4.88 4.90 4.93 4.95
3.51 3.51 3.51 3.51 3.51 3.51 3.51 3.52 3.52 3.52 3.53 3.54 3.54 3.55 3.56 3.57 3.59 3.60 3.62 3.63 3.65 3.67 3.69 3.71 3.73 3.75 3.78 3.80 3.82 3.85 3.87 3.90 3.92 3.95 3.98 4.00 4.03 4.05 4.08 4.10 4.12 4.14 4.16 4.18 4.20 4.22 4.24 4.25 4.27 4.28 4.29 4.30 4.31 4.32 4.33 4.34 4.34 4.34 4.35 4.35 4.35 4.35 4.35 4.35 4.35 4.35 4.35 4.35 4.34 4.34 4.34 4.34 4.34 4.34 4.34 4.34 4.35 4.35 4.35 4.36 4.37 4.39 4.41 4.45 4.49 4.55 4.62 4.70 4.79 4.88 4.96 5.02 5.06 5.06 5.05 5.01 4.96 4.91 4.87 4.83 4.81 4.81 4.81 4.82 4.84 4.86 4.88 4.90 4.93 4.95
3.53 3.53 3.53 3.53 3.53 3.53 3.53 3.53 3.53 3.54 3.54 3.55 3.55 3.56 3.57 3.58 3.59 3.61 3.62 3.64 3.65 3.67 3.69 3.71 3.73 3.75 3.78 3.80 3.82 3.85 3.87 3.90 3.92 3.95 3.98 4.00 4.03 4.05 4.08 4.10 4.12 4.14 4.17 4.19 4.21 4.23 4.24 4.26 4.28 4.29 4.30 4.31 4.32 4.33 4.34 4.35 4.35 4.36 4.36 4.36 4.37 4.37 4.37 4.37 4.37 4.36 4.36 4.36 4.36 4.36 4.36 4.36 4.36 4.36 4.36 4.36 4.36 4.36 4.37 4.37 4.38 4.39 4.41 4.43 4.46 4.50 4.55 4.60 4.66 4.72 4.78 4.82 4.85 4.86 4.86 4.84 4.82 4.80 4.79 4.78 4.78 4.78 4.80 4.81 4.83 4.86 4.88 4.90 4.93 4.95
3.55 3.54 3.54 3.54 3.54 3.54 3.54 3.54 3.55 3.55 3.55 3.56 3.57 3.57 3.58 3.59 3.60 3.61 3.63 3.64 3.66 3.68 3.69 3.71 3.73 3.76 3.78 3.80 3.82 3.85 3.87 3.90 3.92 3.95 3.97 4.00 4.03 4.05 4.08 4.10 4.12 4.15 4.17 4.19 4.21 4.23 4.25 4.27 4.28 4.30 4.31 4.32 4.33 4.34 4.35 4.36 4.37 4.37 4.38 4.38 4.38 4.38 4.38 4.38 4.38 4.38 4.38 4.38 4.38 4.38 4.37 4.37 4.37 4.37 4.37 4.37 4.37 4.38 4.38 4.38 4.39 4.40 4.41 4.43 4.45 4.47 4.50 4.54 4.58 4.62 4.66 4.69 4.71 4.73 4.73 4.74 4.74 4.74 4.74 4.74 4.75 4.77 4.79 4.81 4.83 4.85 4.88 4.90 4.93 4.95
3.56 3.56 3.56 3.56 3.56 3.56 3.56 3.56 3.56 3.56 3.57 3.57 3.58 3.58 3.59 3.60 3.61 3.62 3.63 3.65 3.66 3.68 3.70 3.72 3.74 3.76 3.78 3.80 3.82 3.85 3.87 3.90 3.92 3.95 3.97 4.00 4.02 4.05 4.08 4.10 4.12 4.15 4.17 4.19 4.21 4.23 4.25 4.27 4.29 4.30 4.32 4.33 4.34 4.35 4.36 4.37 4.38 4.38 4.39 4.39 4.39 4.40 4.40 4.40 4.40 4.40 4.40 4.40 4.39 4.39 4.39 4.39 4.39 4.39 4.39 4.39 4.39 4.39 4.39 4.40 4.40 4.41 4.42 4.43 4.44 4.46 4.48 4.51 4.53 4.56 4.58 4.61 4.63 4.65 4.66 4.67 4.68 4.69 4.71 4.72 4.74 4.76 4.78 4.80 4.83 4.85 4.88 4.90 4.93 4.95
3.58 3.58 3.58 3.58 3.57 3.57 3.57 3.57 3.57 3.58 3.58 3.58 3.59 3.59 3.60 3.61 3.62 3.63 3.64 3.66 3.67 3.69 3.70 3.72 3.74 3.76 3.78 3.80 3.82 3.85 3.87 3.90 3.92 3.95 3.97 4.00 4.02 4.05 4.07 4.10 4.12 4.15 4.17 4.19 4.22 4.24 4.26 4.27 4.29 4.31 4.32 4.34 4.35 4.36 4.37 4.38 4.39 4.40 4.40 4.41 4.41 4.41 4.41 4.41 4.41 4.41 4.41 4.41 4.41 4.41 4.41 4.41 4.40 4.40 4.40 4.40 4.40 4.40 4.41 4.41 4.41 4.42 4.43 4.43 4.45 4.46 4.47 4.49 4.51 4.53 4.55 4.57 4.59 4.61 4.62 4.64 4.65 4.67 4.69 4.71 4.73 4.75 4.78 4.80 4.83 4.85 4.88 4.90 4.93 4.95
3.60 3.59 3.59 3.59 3.59 3.59 3.59 3.59 3.59 3.59 3.59 3.60 3.60 3.61 3.61 3.62 3.63 3.64 3.65 3.66 3.68 3.69 3.71 3.72 3.74 3.76 3.78 3.80 3.83 3.85 3.87 3.90 3.92 3.95 3.97 4.00 4.02 4.05 4.07 4.10 4.12 4.15 4.17 4.19 4.22 4.24 4.26 4.28 4.30 4.31 4.33 4.34 4.36 4.37 4.38 4.39 4.40 4.41 4.41 4.42 4.42 4.43 4.43 4.43 4.43 4.43 4.43 4.43 4.43 4.43 4.42 4.42 4.42 4.42 4.42 4.42 4.42 4.42 4.42 4.42 4.43 4.43 4.44 4.44 4.45 4.46 4.47 4.49 4.50 4.52 4.53 4.55 4.57 4.59 4.60 4.62 4.64 4.66 4.68 4.70 4.73 4.75 4.77 4.80 4.82 4.85 4.88 4.90 4.93 4.95
3.61 3.61 3.61 3.61 3.61 3.61 3.61 3.60 3.61 3.61 3.61 3.61 3.61 3.62 3.62 3.63 3.64 3.65 3.66 3.67 3.68 3.70 3.71 3.73 3.75 3.76 3.78 3.81 3.83 3.85 3.87 3.90 3.92 3.95 3.97 4.00 4.02 4.05 4.07 4.10 4.12 4.15 4.17 4.20 4.22 4.24 4.26 4.28 4.30 4.32 4.33 4.35 4.36 4.38 4.39 4.40 4.41 4.42 4.43 4.43 4.44 4.44 4.44 4.44 4.45 4.45 4.45 4.45 4.44 4.44 4.44 4.44 4.44 4.44 4.44 4.43 4.43 4.43 4.44 4.44 4.44 4.44 4.45 4.45 4.46 4.47 4.48 4.49 4.50 4.52 4.53 4.55 4.56 4.58 4.60 4.62 4.64 4.66 4.68 4.70 4.72 4.75 4.77 4.80 4.82 4.85 4.87 4.90 4.93 4.95
3.63 3.63 3.63 3.63 3.62 3.62 3.62 3.62 3.62 3.62 3.62 3.62 3.63 3.63 3.64 3.64 3.65 3.66 3.67 3.68 3.69 3.70 3.72 3.73 3.75 3.77 3.79 3.81 3.83 3.85 3.87 3.90 3.92 3.95 3.97 4.00 4.02 4.05 4.07 4.10 4.12 4.15 4.17 4.20 4.22 4.24 4.26 4.28 4.30 4.32 4.34 4.36 4.37 4.39 4.40 4.41 4.42 4.43 4.44 4.44 4.45 4.45 4.46 4.46 4.46 4.46 4.46 4.46 4.46 4.46 4.46 4.46 4.45 4.45 4.45 4.45 4.45 4.45 4.45 4.45 4.45 4.46 4.46 4.47 4.47 4.48 4.49 4.50 4.51 4.52 4.53 4.55 4.56 4.58 4.60 4.62 4.64 4.66 4.68 4.70 4.72 4.75 4.77 4.80 4.82 4.85 4.87 4.90 4.92 4.95
3.65 3.65 3.64 3.64 3.64 3.64 3.64 3.64 3.64 3.64 3.64 3.64 3.64 3.64 3.65 3.65 3.66 3.67 3.68 3.69 3.70 3.71 3.72 3.74 3.76 3.77 3.79 3.81 3.83 3.85 3.87 3.90 3.92 3.95 3.97 4.00 4.02 4.05 4.07 4.10 4.12 4.15 4.17 4.20 4.22 4.24 4.27 4.29 4.31 4.33 4.34 4.36 4.38 4.39 4.41 4.42 4.43 4.44 4.45 4.45 4.46 4.47 4.47 4.47 4.48 4.48 4.48 4.48 4.48 4.48 4.47 4.47 4.47 4.47 4.47 4.47 4.47 4.47 4.47 4.47 4.47 4.47 4.47 4.48 4.48 4.49 4.50 4.51 4.52 4.53 4.54 4.55 4.57 4.58 4.60 4.62 4.64 4.66 4.68 4.70 4.72 4.75 4.77 4.80 4.82 4.85 4.87 4.90 4.92 4.95
3.66 3.66 3.66 3.66 3.66 3.66 3.65 3.65 3.65 3.65 3.65 3.65 3.66 3.66 3.66 3.67 3.67 3.68 3.69 3.70 3.71 3.72 3.73 3.75 3.76 3.78 3.79 3.81 3.83 3.85 3.88 3.90 3.92 3.95 3.97 3.99 4.02 4.05 4.07 4.10 4.12 4.15 4.17 4.20 4.22 4.24 4.27 4.29 4.31 4.33 4.35 4.37 4.38 4.40 4.41 4.43 4.44 4.45 4.46 4.47 4.47 4.48 4.48 4.49 4.49 4.49 4.49 4.49 4.49 4.49 4.49 4.49 4.49 4.49 4.49 4.48 4.48 4.48 4.48 4.48 4.48 4.48 4.49 4.49 4.50 4.50 4.51 4.52 4.52 4.53 4.55 4.56 4.57 4.59 4.60 4.62 4.64 4.66 4.68 4.70 4.73 4.75 4.77 4.80 4.82 4.85 4.87 4.90 4.92 4.95
3.68 3.68 3.68 3.68 3.67 3.67 3.67 3.67 3.67 3.67 3.67 3.67 3.67 3.67 3.67 3.68 3.68 3.69 3.70 3.71 3.72 3.73 3.74 3.75 3.77 3.78 3.80 3.82 3.84 3.86 3.88 3.90 3.92 3.95 3.97 3.99 4.02 4.04 4.07 4.10 4.12 4.15 4.17 4.20 4.22 4.25 4.27 4.29 4.31 4.33 4.35 4.37 4.39 4.40 4.42 4.43 4.45 4.46 4.47 4.48 4.48 4.49 4.50 4.50 4.50 4.51 4.51 4.51 4.51 4.51 4.51 4.51 4.51 4.50 4.50 4.50 4.50 4.50 4.50 4.50 4.50 4.50 4.50 4.50 4.51 4.51 4.52 4.53 4.53 4.54 4.55 4.57 4.58 4.59 4.61 4.63 4.64 4.66 4.68 4.70 4.73 4.75 4.77 4.80 4.82 4.85 4.87 4.90 4.92 4.95
3.70 3.69 3.69 3.69 3.69 3.69 3.69 3.69 3.68 3.68 3.68 3.68 3.68 3.69 3.69 3.69 3.70 3.70 3.71 3.72 3.72 3.73 3.75 3.76 3.77 3.79 3.80 3.82 3.84 3.86 3.88 3.90 3.92 3.95 3.97 3.99 4.02 4.04 4.07 4.10 4.12 4.15 4.17 4.20 4.22 4.25 4.27 4.29 4.31 4.34 4.36 4.37 4.39 4.41 4.43 4.44 4.45 4.47 4.48 4.49 4.50 4.50 4.51 4.51 4.52 4.52 4.52 4.52 4.52 4.52 4.52 4.52 4.52 4.52 4.52 4.52 4.52 4.51 4.51 4.51 4.51 4.51 4.52 4.52 4.52 4.53 4.53 4.54 4.54 4.55 4.56 4.57 4.59 4.60 4.61 4.63 4.65 4.67 4.69 4.71 4.73 4.75 4.77 4.80 4.82 4.85 4.87 4.90 4.92 4.95
3.71 3.71 3.71 3.71 3.71 3.71 3.70 3.70 3.70 3.70 3.70 3.70 3.70 3.70 3.70 3.71 3.71 3.71 3.72 3.73 3.73 3.74 3.75 3.77 3.78 3.79 3.81 3.83 3.84 3.86 3.88 3.90 3.92 3.95 3.97 3.99 4.02 4.04 4.07 4.09 4.12 4.15 4.17 4.20 4.22 4.25 4.27 4.29 4.32 4.34 4.36 4.38 4.40 4.41 4.43 4.45 4.46 4.47 4.49 4.50 4.51 4.51 4.52 4.53 4.53 4.53 4.54 4.54 4.54 4.54 4.54 4.54 4.54 4.54 4.54 4.53 4.53 4.53 4.53 4.53 4.53 4.53 4.53 4.53 4.53 4.54 4.54 4.55 4.56 4.56 4.57 4.58 4.59 4.61 4.62 4.64 4.65 4.67 4.69 4.71 4.73 4.75 4.77 4.80 4.82 4.85 4.87 4.90 4.92 4.95
3.73 3.73 3.73 3.73 3.72 3.72 3.72 3.72 3.72 3.72 3.72 3.72 3.72 3.72 3.72 3.72 3.72 3.73 3.73 3.74 3.74 3.75 3.76 3.77 3.79 3.80 3.81 3.83 3.85 3.87 3.88 3.90 3.93 3.95 3.97 3.99 4.02 4.04 4.07 4.09 4.12 4.14 4.17 4.20 4.22 4.25 4.27 4.29 4.32 4.34 4.36 4.38 4.40 4.42 4.44 4.45 4.47 4.48 4.49 4.51 4.52 4.52 4.53 4.54 4.54 4.55 4.55 4.55 4.56 4.56 4.56 4.56 4.56 4.55 4.55 4.55 4.55 4.55 4.55 4.55 4.54 4.54 4.55 4.55 4.55 4.55 4.56 4.56 4.57 4.57 4.58 4.59 4.60 4.61 4.63 4.64 4.66 4.67 4.69 4.71 4.73 4.75 4.77 4.80 4.82 4.85 4.87 4.89 4.92 4.95
3.74 3.74 3.74 3.74 3.74 3.74 3.74 3.74 3.73 3.73 3.73 3.73 3.73 3.73 3.73 3.73 3.74 3.74 3.74 3.75 3.76 3.76 3.77 3.78 3.79 3.81 3.82 3.84 3.85 3.87 3.89 3.91 3.93 3.95 3.97 3.99 4.02 4.04 4.07 4.09 4.12 4.14 4.17 4.20 4.22 4.25 4.27 4.29 4.32 4.34 4.36 4.38 4.40 4.42 4.44 4.46 4.47 4.49 4.50 4.51 4.52 4.53 4.54 4.55 4.56 4.56 4.57 4.57 4.57 4.57 4.57 4.57 4.57 4.57 4.57 4.57 4.57 4.56 4.56 4.56 4.56 4.56 4.56 4.56 4.56 4.57 4.57 4.57 4.58 4.58 4.59 4.60 4.61 4.62 4.63 4.65 4.66 4.68 4.70 4.71 4.73 4.75 4.78 4.80 4.82 4.85 4.87 4.89 4.92 4.94
3.76 3.76 3.76 3.76 3.76 3.76 3.75 3.75 3.75 3.75 3.75 3.75 3.75 3.75 3.75 3.75 3.75 3.75 3.76 3.76 3.77 3.77 3.78 3.79 3.80 3.81 3.83 3.84 3.86 3.87 3.89 3.91 3.93 3.95 3.97 4.00 4.02 4.04 4.07 4.09 4.12 4.14 4.17 4.19 4.22 4.25 4.27 4.29 4.32 4.34 4.36 4.39 4.41 4.43 4.45 4.46 4.48 4.49 4.51 4.52 4.53 4.54 4.55 4.56 4.57 4.57 4.58 4.58 4.58 4.59 4.59 4.59 4.59 4.59 4.59 4.58 4.58 4.58 4.58 4.58 4.58 4.58 4.58 4.58 4.58 4.58 4.58 4.59 4.59 4.60 4.60 4.61 4.62 4.63 4.64 4.65 4.67 4.68 4.70 4.72 4.74 4.76 4.78 4.80 4.82 4.85 4.87 4.89 4.92 4.94
3.77 3.77 3.77 3.77 3.77 3.77 3.77 3.77 3.77 3.77 3.77 3.76 3.76 3.76 3.76 3.76 3.76 3.77 3.77 3.77 3.78 3.79 3.79 3.80 3.81 3.82 3.83 3.85 3.86 3.88 3.90 3.91 3.93 3.95 3.97 4.00 4.02 4.04 4.07 4.09 4.12 4.14 4.17 4.19 4.22 4.24 4.27 4.29 4.32 4.34 4.37 4.39 4.41 4.43 4.45 4.47 4.48 4.50 4.52 4.53 4.54 4.55 4.56 4.57 4.58 4.59 4.59 4.60 4.60 4.60 4.60 4.60 4.60 4.60 4.60 4.60 4.60 4.60 4.60 4.59 4.59 4.59 4.59 4.59 4.59 4.59 4.60 4.60 4.60 4.61 4.61 4.62 4.63 4.64 4.65 4.66 4.68 4.69 4.71 4.72 4.74 4.76 4.78 4.80 4.82 4.85 4.87 4.89 4.92 4.94
3.79 3.79 3.79 3.79 3.79 3.79 3.79 3.79 3.79 3.78 3.78 3.78 3.78 3.78 3.78 3.78 3.78 3.78 3.78 3.79 3.79 3.80 3.80 3.81 3.82 3.83 3.84 3.85 3.87 3.88 3.90 3.92 3.94 3.96 3.98 4.00 4.02 4.04 4.07 4.09 4.12 4.14 4.17 4.19 4.22 4.24 4.27 4.29 4.32 4.34 4.37 4.39 4.41 4.43 4.45 4.47 4.49 4.51 4.52 4.54 4.55 4.56 4.57 4.58 4.59 4.60 4.60 4.61 4.61 4.62 4.62 4.62 4.62 4.62 4.62 4.62 4.62 4.61 4.61 4.61 4.61 4.61 4.61 4.61 4.61 4.61 4.61 4.61 4.62 4.62 4.63 4.63 4.64 4.65 4.66 4.67 4.68 4.70 4.71 4.73 4.74 4.76 4.78 4.80 4.82 4.85 4.87 4.89 4.92 4.94
3.80 3.80 3.80 3.81 3.81 3.81 3.80 3.80 3.80 3.80 3.80 3.80 3.80 3.79 3.79 3.79 3.79 3.80 3.80 3.80 3.80 3.81 3.81 3.82 3.83 3.84 3.85 3.86 3.88 3.89 3.91 3.92 3.94 3.96 3.98 4.00 4.02 4.04 4.07 4.09 4.12 4.14 4.17 4.19 4.22 4.24 4.27 4.29 4.32 4.34 4.37 4.39 4.41 4.43 4.46 4.48 4.49 4.51 4.53 4.54 4.56 4.57 4.58 4.59 4.60 4.61 4.62 4.62 4.63 4.63 4.63 4.63 4.63 4.64 4.63 4.63 4.63 4.63 4.63 4.63 4.63 4.63 4.62 4.62 4.62 4.62 4.62 4.63 4.63 4.63 4.64 4.64 4.65 4.66 4.67 4.68 4.69 4.70 4.72 4.73 4.75 4.77 4.79 4.81 4.83 4.85 4.87 4.89 4.92 4.94
3.81 3.82 3.82 3.82 3.82 3.82 3.82 3.82 3.82 3.82 3.82 3.81 3.81 3.81 3.81 3.81 3.81 3.81 3.81 3.81 3.82 3.82 3.83 3.83 3.84 3.85 3.86 3.87 3.88 3.90 3.91 3.93 3.94 3.96 3.98 4.00 4.02 4.05 4.07 4.09 4.12 4.14 4.17 4.19 4.22 4.24 4.27 4.29 4.32 4.34 4.37 4.39 4.41 4.44 4.46 4.48 4.50 4.52 4.53 4.55 4.56 4.58 4.59 4.60 4.61 4.62 4.63 4.63 4.64 4.64 4.65 4.65 4.65 4.65 4.65 4.65 4.65 4.65 4.65 4.65 4.64 4.64 4.64 4.64 4.64 4.64 4.64 4.64 4.64 4.65 4.65 4.66 4.66 4.67 4.68 4.69 4.70 4.71 4.72 4.74 4.75 4.77 4.79 4.81 4.83 4.85 4.87 4.89 4.92 4.94
3.83 3.83 3.83 3.84 3.84 3.84 3.84 3.84 3.84 3.83 3.83 3.83 3.83 3.83 3.83 3.83 3.83 3.83 3.83 3.83 3.83 3.83 3.84 3.84 3.85 3.86 3.87 3.88 3.89 3.90 3.92 3.93 3.95 3.97 3.98 4.00 4.02 4.05 4.07 4.09 4.12 4.14 4.17 4.19 4.22 4.24 4.27 4.29 4.32 4.34 4.37 4.39 4.42 4.44 4.46 4.48 4.50 4.52 4.54 4.55 4.57 4.58 4.60 4.61 4.62 4.63 4.64 4.65 4.65 4.66 4.66 4.66 4.66 4.67 4.67 4.67 4.67 4.66 4.66 4.66 4.66 4.66 4.66 4.66 4.66 4.65 4.66 4.66 4.66 4.66 4.66 4.67 4.67 4.68 4.69 4.70 4.71 4.72 4.73 4.74 4.76 4.78 4.79 4.81 4.83 4.85 4.87 4.90 4.92 4.94
3.84 3.84 3.85 3.85 3.85 3.85 3.85 3.85 3.85 3.85 3.85 3.85 3.85 3.84 3.84 3.84 3.84 3.84 3.84 3.84 3.85 3.85 3.85 3.86 3.86 3.87 3.88 3.89 3.90 3.91 3.92 3.94 3.95 3.97 3.99 4.01 4.03 4.05 4.07 4.09 4.12 4.14 4.16 4.19 4.22 4.24 4.27 4.29 4.32 4.34 4.37 4.39 4.42 4.44 4.46 4.48 4.50 4.52 4.54 4.56 4.58 4.59 4.61 4.62 4.63 4.64 4.65 4.66 4.66 4.67 4.67 4.68 4.68 4.68 4.68 4.68 4.68 4.68 4.68 4.68 4.68 4.68 4.67 4.67 4.67 4.67 4.67 4.67 4.67 4.67 4.68 4.68 4.69 4.69 4.70 4.71 4.72 4.73 4.74 4.75 4.77 4.78 4.80 4.82 4.83 4.85 4.88 4.90 4.92 4.94
3.85 3.86 3.86 3.86 3.87 3.87 3.87 3.87 3.87 3.87 3.87 3.86 3.86 3.86 3.86 3.86 3.86 3.86 3.86 3.86 3.86 3.86 3.86 3.87 3.87 3.88 3.89 3.90 3.91 3.92 3.93 3.94 3.96 3.97 3.99 4.01 4.03 4.05 4.07 4.09 4.12 4.14 4.16 4.19 4.21 4.24 4.27 4.29 4.32 4.34 4.37 4.39 4.42 4.44 4.46 4.49 4.51 4.53 4.55 4.56 4.58 4.60 4.61 4.63 4.64 4.65 4.66 4.67 4.67 4.68 4.69 4.69 4.69 4.70 4.70 4.70 4.70 4.70 4.70 4.70 4.69 4.69 4.69 4.69 4.69 4.69 4.69 4.69 4.69 4.69 4.69 4.69 4.70 4.70 4.71 4.72 4.73 4.74 4.75 4.76 4.77 4.79 4.80 4.82 4.84 4.86 4.88 4.90 4.92 4.94
3.86 3.87 3.87 3.88 3.88 3.88 3.88 3.88 3.88 3.88 3.88 3.88 3.88 3.88 3.88 3.87 3.87 3.87 3.87 3.87 3.87 3.88 3.88 3.88 3.89 3.89 3.90 3.91 3.92 3.93 3.94 3.95 3.96 3.98 4.00 4.01 4.03 4.05 4.07 4.10 4.12 4.14 4.16 4.19 4.21 4.24 4.26 4.29 4.32 4.34 4.37 4.39 4.42 4.44 4.46 4.49 4.51 4.53 4.55 4.57 4.59 4.60 4.62 4.63 4.65 4.66 4.67 4.68 4.69 4.69 4.70 4.70 4.71 4.71 4.71 4.71 4.71 4.71 4.71 4.71 4.71 4.71 4.71 4.71 4.70 4.70 4.70 4.70 4.70 4.70 4.70 4.71 4.71 4.72 4.72 4.73 4.74 4.74 4.75 4.77 4.78 4.79 4.81 4.82 4.84 4.86 4.88 4.90 4.92 4.94
3.88 3.88 3.89 3.89 3.90 3.90 3.90 3.90 3.90 3.90 3.90 3.90 3.90 3.89 3.89 3.89 3.89 3.89 3.89 3.89 3.89 3.89 3.89 3.90 3.90 3.90 3.91 3.92 3.93 3.94 3.95 3.96 3.97 3.99 4.00 4.02 4.04 4.06 4.08 4.10 4.12 4.14 4.16 4.19 4.21 4.24 4.26 4.29 4.32 4.34 4.37 4.39 4.42 4.44 4.46 4.49 4.51 4.53 4.55 4.57 4.59 4.61 4.62 4.64 4.65 4.67 4.68 4.69 4.70 4.70 4.71 4.72 4.72 4.72 4.73 4.73 4.73 4.73 4.73 4.73 4.73 4.73 4.72 4.72 4.72 4.72 4.72 4.72 4.72 4.72 4.72 4.72 4.72 4.73 4.73 4.74 4.75 4.75 4.76 4.77 4.79 4.80 4.81 4.83 4.85 4.86 4.88 4.90 4.92 4.95
3.89 3.89 3.90 3.91 3.91 3.91 3.91 3.92 3.92 3.92 3.92 3.91 3.91 3.91 3.91 3.91 3.91 3.91 3.90 3.90 3.90 3.91 3.91 3.91 3.91 3.92 3.92 3.93 3.94 3.94 3.95 3.97 3.98 3.99 4.01 4.02 4.04 4.06 4.08 4.10 4.12 4.14 4.17 4.19 4.21 4.24 4.26 4.29 4.31 4.34 4.37 4.39 4.42 4.44 4.46 4.49 4.51 4.53 4.55 4.58 4.59 4.61 4.63 4.65 4.66 4.67 4.69 4.70 4.71 4.72 4.72 4.73 4.73 4.74 4.74 4.74 4.74 4.75 4.75 4.74 4.74 4.74 4.74 4.74 4.74 4.74 4.74 4.73 4.73 4.73 4.73 4.74 4.74 4.74 4.75 4.75 4.76 4.76 4.77 4.78 4.79 4.81 4.82 4.83 4.85 4.87 4.89 4.91 4.93 4.95
3.90 3.91 3.91 3.92 3.92 3.93 3.93 3.93 3.93 3.93 3.93 3.93 3.93 3.93 3.93 3.93 3.92 3.92 3.92 3.92 3.92 3.92 3.92 3.92 3.93 3.93 3.93 3.94 3.95 3.95 3.96 3.97 3.99 4.00 4.01 4.03 4.04 4.06 4.08 4.10 4.12 4.14 4.17 4.19 4.21 4.24 4.26 4.29 4.31 4.34 4.36 4.39 4.42 4.44 4.47 4.49 4.51 4.54 4.56 4.58 4.60 4.62 4.63 4.65 4.67 4.68 4.69 4.71 4.72 4.73 4.73 4.74 4.75 4.75 4.76 4.76 4.76 4.76 4.76 4.76 4.76 4.76 4.76 4.76 4.75 4.75 4.75 4.75 4.75 4.75 4.75 4.75 4.75 4.75 4.76 4.76 4.77 4.78 4.78 4.79 4.80 4.81 4.83 4.84 4.86 4.87 4.89 4.91 4.93 4.95
3.91 3.92 3.92 3.93 3.94 3.94 3.94 3.95 3.95 3.95 3.95 3.95 3.95 3.95 3.94 3.94 3.94 3.94 3.94 3.94 3.94 3.94 3.94 3.94 3.94 3.94 3.95 3.95 3.96 3.97 3.97 3.98 3.99 4.01 4.02 4.03 4.05 4.07 4.08 4.10 4.12 4.15 4.17 4.19 4.21 4.24 4.26 4.29 4.31 4.34 4.36 4.39 4.42 4.44 4.47 4.49 4.51 4.54 4.56 4.58 4.60 4.62 4.64 4.66 4.67 4.69 4.70 4.71 4.73 4.74 4.74 4.75 4.76 4.76 4.77 4.77 4.77 4.78 4.78 4.78 4.78 4.78 4.77 4.77 4.77 4.77 4.77 4.77 4.77 4.77 4.77 4.77 4.77 4.77 4.77 4.78 4.78 4.79 4.79 4.80 4.81 4.82 4.83 4.85 4.86 4.88 4.89 4.91 4.93 4.95
3.92 3.93 3.93 3.94 3.95 3.95 3.96 3.96 3.96 3.96 3.96 3.96 3.96 3.96 3.96 3.96 3.96 3.96 3.95 3.95 3.95 3.95 3.95 3.95 3.95 3.96 3.96 3.96 3.97 3.98 3.98 3.99 4.00 4.01 4.03 4.04 4.06 4.07 4.09 4.11 4.13 4.15 4.17 4.19 4.21 4.24 4.26 4.29 4.31 4.34 4.36 4.39 4.41 4.44 4.46 4.49 4.51 4.54 4.56 4.58 4.60 4.62 4.64 4.66 4.68 4.69 4.71 4.72 4.73 4.74 4.75 4.76 4.77 4.78 4.78 4.79 4.79 4.79 4.79 4.79 4.79 4.79 4.79 4.79 4.79 4.79 4.79 4.78 4.78 4.78 4.78 4.78 4.78 4.78 4.79 4.79 4.79 4.80 4.80 4.81 4.82 4.83 4.84 4.85 4.87 4.88 4.90 4.92 4.93 4.95
3.93 3.94 3.95 3.95 3.96 3.97 3.97 3.97 3.98 3.98 3.98 3.98 3.98 3.98 3.98 3.98 3.97 3.97 3.97 3.97 3.97 3.97 3.97 3.97 3.97 3.97 3.97 3.98 3.98 3.99 3.99 4.00 4.01 4.02 4.03 4.05 4.06 4.08 4.09 4.11 4.13 4.15 4.17 4.19 4.21 4.24 4.26 4.29 4.31 4.34 4.36 4.39 4.41 4.44 4.46 4.49 4.51 4.54 4.56 4.58 4.61 4.63 4.65 4.67 4.68 4.70 4.71 4.73 4.74 4.75 4.76 4.77 4.78 4.79 4.79 4.80 4.80 4.81 4.81 4.81 4.81 4.81 4.81 4.81 4.81 4.80 4.80 4.80 4.80 4.80 4.80 4.80 4.80 4.80 4.80 4.80 4.81 4.81 4.82 4.82 4.83 4.84 4.85 4.86 4.87 4.89 4.90 4.92 4.94 4.96
3.93 3.95 3.96 3.96 3.97 3.98 3.98 3.99 3.99 3.99 3.99 3.99 3.99 3.99 3.99 3.99 3.99 3.99 3.99 3.99 3.98 3.98 3.98 3.98 3.98 3.99 3.99 3.99 3.99 4.00 4.01 4.01 4.02 4.03 4.04 4.05 4.07 4.08 4.10 4.12 4.13 4.15 4.17 4.19 4.22 4.24 4.26 4.29 4.31 4.34 4.36 4.39 4.41 4.44 4.46 4.49 4.51 4.54 4.56 4.58 4.61 4.63 4.65 4.67 4.69 4.70 4.72 4.74 4.75 4.76 4.77 4.78 4.79 4.80 4.81 4.81 4.82 4.82 4.82 4.82 4.82 4.82 4.82 4.82 4.82 4.82 4.82 4.82 4.82 4.81 4.81 4.81 4.81 4.81 4.81 4.82 4.82 4.82 4.83 4.83 4.84 4.85 4.86 4.87 4.88 4.90 4.91 4.93 4.94 4.96
3.94 3.95 3.96 3.97 3.98 3.99 4.00 4.00 4.00 4.01 4.01 4.01 4.01 4.01 4.01 4.01 4.01 4.01 4.00 4.00 4.00 4.00 4.00 4.00 4.00 4.00 4.00 4.00 4.01 4.01 4.02 4.02 4.03 4.04 4.05 4.06 4.07 4.09 4.10 4.12 4.14 4.16 4.18 4.20 4.22 4.24 4.26 4.29 4.31 4.34 4.36 4.39 4.41 4.44 4.46 4.49 4.51 4.54 4.56 4.59 4.61 4.63 4.65 4.67 4.69 4.71 4.73 4.74 4.76 4.77 4.78 4.79 4.80 4.81 4.82 4.82 4.83 4.83 4.84 4.84 4.84 4.84 4.84 4.84 4.84 4.84 4.84 4.83 4.83 4.83 4.83 4.83 4.83 4.83 4.83 4.83 4.83 4.84 4.84 4.85 4.85 4.86 4.87 4.88 4.89 4.90 4.92 4.93 4.95 4.96
3.95 3.96 3.97 3.98 3.99 4.00 4.01 4.01 4.02 4.02 4.02 4.03 4.03 4.03 4.03 4.03 4.02 4.02 4.02 4.02 4.02 4.02 4.02 4.01 4.01 4.02 4.02 4.02 4.02 4.02 4.03 4.04 4.04 4.05 4.06 4.07 4.08 4.10 4.11 4.12 4.14 4.16 4.18 4.20 4.22 4.24 4.26 4.29 4.31 4.34 4.36 4.39 4.41 4.44 4.46 4.49 4.51 4.54 4.56 4.59 4.61 4.63 4.65 4.67 4.69 4.71 4.73 4.75 4.76 4.78 4.79 4.80 4.81 4.82 4.83 4.84 4.84 4.85 4.85 4.85 4.85 4.86 4.86 4.86 4.85 4.85 4.85 4.85 4.85 4.85 4.85 4.85 4.84 4.84 4.84 4.85 4.85 4.85 4.85 4.86 4.86 4.87 4.88 4.89 4.90 4.91 4.92 4.94 4.95 4.97
3.96 3.97 3.98 3.99 4.00 4.01 4.02 4.03 4.03 4.03 4.04 4.04 4.04 4.04 4.04 4.04 4.04 4.04 4.04 4.04 4.03 4.03 4.03 4.03 4.03 4.03 4.03 4.03 4.03 4.04 4.04 4.05 4.05 4.06 4.07 4.08 4.09 4.10 4.12 4.13 4.15 4.16 4.18 4.20 4.22 4.24 4.26 4.29 4.31 4.34 4.36 4.39 4.41 4.44 4.46 4.49 4.51 4.54 4.56 4.59 4.61 4.63 4.66 4.68 4.70 4.72 4.74 4.75 4.77 4.78 4.80 4.81 4.82 4.83 4.84 4.85 4.85 4.86 4.86 4.87 4.87 4.87 4.87 4.87 4.87 4.87 4.87 4.87 4.87 4.86 4.86 4.86 4.86 4.86 4.86 4.86 4.86 4.86 4.87 4.87 4.88 4.88 4.89 4.90 4.91 4.92 4.93 4.94 4.96 4.97
3.96 3.98 3.99 4.00 4.01 4.02 4.03 4.04 4.04 4.05 4.05 4.05 4.06 4.06 4.06 4.06 4.06 4.06 4.05 4.05 4.05 4.05 4.05 4.05 4.05 4.05 4.05 4.05 4.05 4.05 4.05 4.06 4.06 4.07 4.08 4.09 4.10 4.11 4.12 4.14 4.15 4.17 4.19 4.20 4.22 4.24 4.27 4.29 4.31 4.34 4.36 4.38 4.41 4.44 4.46 4.49 4.51 4.54 4.56 4.59 4.61 4.63 4.66 4.68 4.70 4.72 4.74 4.76 4.77 4.79 4.80 4.82 4.83 4.84 4.85 4.86 4.87 4.87 4.88 4.88 4.88 4.89 4.89 4.89 4.89 4.89 4.89 4.88 4.88 4.88 4.88 4.88 4.88 4.88 4.88 4.88 4.88 4.88 4.88 4.88 4.89 4.89 4.90 4.91 4.92 4.93 4.94 4.95 4.96 4.98
3.97 3.98 4.00 4.01 4.02 4.03 4.04 4.05 4.06 4.06 4.06 4.07 4.07 4.07 4.07 4.07 4.07 4.07 4.07 4.07 4.07 4.07 4.07 4.06 4.06 4.06 4.06 4.06 4.06 4.07 4.07 4.07 4.08 4.08 4.09 4.10 4.11 4.12 4.13 4.14 4.16 4.17 4.19 4.21 4.23 4.25 4.27 4.29 4.31 4.34 4.36 4.38 4.41 4.43 4.46 4.49 4.51 4.54 4.56 4.59 4.61 4.64 4.66 4.68 4.70 4.72 4.74 4.76 4.78 4.80 4.81 4.83 4.84 4.85 4.86 4.87 4.88 4.88 4.89 4.89 4.90 4.90 4.90 4.90 4.90 4.90 4.90 4.90 4.90 4.90 4.90 4.89 4.89 4.89 4.89 4.89 4.89 4.89 4.89 4.90 4.90 4.91 4.91 4.92 4.93 4.94 4.95 4.96 4.97 4.99
3.97 3.99 4.00 4.02 4.03 4.04 4.05 4.06 4.07 4.07 4.08 4.08 4.09 4.09 4.09 4.09 4.09 4.09 4.09 4.09 4.09 4.08 4.08 4.08 4.08 4.08 4.08 4.08 4.08 4.08 4.08 4.09 4.09 4.09 4.10 4.11 4.12 4.13 4.14 4.15 4.16 4.18 4.19 4.21 4.23 4.25 4.27 4.29 4.31 4.34 4.36 4.38 4.41 4.43 4.46 4.48 4.51 4.54 4.56 4.59 4.61 4.64 4.66 4.68 4.70 4.73 4.75 4.77 4.78 4.80 4.82 4.83 4.85 4.86 4.87 4.88 4.89 4.90 4.90 4.91 4.91 4.91 4.92 4.92 4.92 4.92 4.92 4.92 4.92 4.91 4.91 4.91 4.91 4.91 4.91 4.91 4.91 4.91 4.91 4.91 4.91 4.92 4.92 4.93 4.94 4.95 4.96 4.97 4.98 4.99
3.98 4.00 4.01 4.02 4.04 4.05 4.06 4.07 4.08 4.08 4.09 4.10 4.10 4.10 4.10 4.10 4.11 4.11 4.10 4.10 4.10 4.10 4.10 4.10 4.10 4.09 4.09 4.09 4.09 4.09 4.10 4.10 4.10 4.11 4.11 4.12 4.13 4.14 4.15 4.16 4.17 4.18 4.20 4.22 4.23 4.25 4.27 4.29 4.31 4.34 4.36 4.38 4.41 4.43 4.46 4.48 4.51 4.54 4.56 4.59 4.61 4.64 4.66 4.68 4.71 4.73 4.75 4.77 4.79 4.81 4.82 4.84 4.85 4.87 4.88 4.89 4.90 4.91 4.91 4.92 4.92 4.93 4.93 4.93 4.93 4.93 4.93 4.93 4.93 4.93 4.93 4.93 4.93 4.93 4.92 4.92 4.92 4.92 4.92 4.93 4.93 4.93 4.94 4.94 4.95 4.96 4.96 4.97 4.99 5.00
3.98 4.00 4.02 4.03 4.05 4.06 4.07 4.08 4.09 4.10 4.10 4.11 4.11 4.12 4.12 4.12 4.12 4.12 4.12 4.12 4.12 4.12 4.12 4.11 4.11 4.11 4.11 4.11 4.11 4.11 4.11 4.11 4.12 4.12 4.12 4.13 4.14 4.15 4.16 4.17 4.18 4.19 4.21 4.22 4.24 4.26 4.28 4.30 4.32 4.34 4.36 4.38 4.41 4.43 4.46 4.48 4.51 4.53 4.56 4.59 4.61 4.64 4.66 4.68 4.71 4.73 4.75 4.77 4.79 4.81 4.83 4.84 4.86 4.87 4.89 4.90 4.91 4.92 4.92 4.93 4.94 4.94 4.94 4.95 4.95 4.95 4.95 4.95 4.95 4.95 4.95 4.95 4.94 4.94 4.94 4.94 4.94 4.94 4.94 4.94 4.94 4.94 4.95 4.95 4.96 4.97 4.97 4.98 4.99 5.01
3.99 4.00 4.02 4.04 4.05 4.07 4.08 4.09 4.10 4.11 4.11 4.12 4.13 4.13 4.13 4.13 4.14 4.14 4.14 4.14 4.14 4.13 4.13 4.13 4.13 4.13 4.13 4.13 4.13 4.13 4.13 4.13 4.13 4.13 4.14 4.14 4.15 4.16 4.16 4.17 4.19 4.20 4.21 4.23 4.24 4.26 4.28 4.30 4.32 4.34 4.36 4.38 4.41 4.43 4.46 4.48 4.51 4.53 4.56 4.58 4.61 4.64 4.66 4.68 4.71 4.73 4.75 4.77 4.79 4.81 4.83 4.85 4.87 4.88 4.89 4.91 4.92 4.93 4.94 4.94 4.95 4.95 4.96 4.96 4.96 4.97 4.97 4.97 4.97 4.96 4.96 4.96 4.96 4.96 4.96 4.96 4.95 4.95 4.95 4.96 4.96 4.96 4.96 4.97 4.97 4.98 4.98 4.99 5.00 5.01
3.99 4.01 4.03 4.04 4.06 4.07 4.09 4.10 4.11 4.12 4.13 4.13 4.14 4.14 4.15 4.15 4.15 4.15 4.15 4.15 4.15 4.15 4.15 4.15 4.15 4.14 4.14 4.14 4.14 4.14 4.14 4.14 4.14 4.15 4.15 4.15 4.16 4.17 4.17 4.18 4.19 4.21 4.22 4.23 4.25 4.26 4.28 4.30 4.32 4.34 4.36 4.39 4.41 4.43 4.46 4.48 4.51 4.53 4.56 4.58 4.61 4.63 4.66 4.68 4.71 4.73 4.75 4.78 4.80 4.82 4.84 4.85 4.87 4.89 4.90 4.91 4.93 4.94 4.95 4.95 4.96 4.97 4.97 4.98 4.98 4.98 4.98 4.98 4.98 4.98 4.98 4.98 4.98 4.98 4.97 4.97 4.97 4.97 4.97 4.97 4.97 4.97 4.98 4.98 4.98 4.99 5.00 5.00 5.01 5.02
3.99 4.01 4.03 4.05 4.06 4.08 4.09 4.11 4.12 4.13 4.14 4.14 4.15 4.16 4.16 4.16 4.17 4.17 4.17 4.17 4.17 4.17 4.17 4.16 4.16 4.16 4.16 4.16 4.16 4.16 4.16 4.16 4.16 4.16 4.16 4.17 4.17 4.18 4.19 4.19 4.20 4.21 4.23 4.24 4.25 4.27 4.29 4.30 4.32 4.34 4.36 4.39 4.41 4.43 4.46 4.48 4.51 4.53 4.56 4.58 4.61 4.63 4.66 4.68 4.71 4.73 4.76 4.78 4.80 4.82 4.84 4.86 4.88 4.89 4.91 4.92 4.93 4.95 4.96 4.96 4.97 4.98 4.98 4.99 4.99 4.99 5.00 5.00 5.00 5.00 5.00 5.00 4.99 4.99 4.99 4.99 4.99 4.99 4.99 4.99 4.99 4.99 4.99 4.99 5.00 5.00 5.01 5.01 5.02 5.03
4.00 4.02 4.04 4.05 4.07 4.09 4.10 4.11 4.13 4.14 4.15 4.15 4.16 4.17 4.17 4.18 4.18 4.18 4.18 4.18 4.18 4.18 4.18 4.18 4.18 4.18 4.18 4.17 4.17 4.17 4.17 4.17 4.17 4.17 4.18 4.18 4.18 4.19 4.20 4.20 4.21 4.22 4.23 4.25 4.26 4.28 4.29 4.31 4.33 4.35 4.37 4.39 4.41 4.43 4.46 4.48 4.51 4.53 4.56 4.58 4.61 4.63 4.66 4.68 4.71 4.73 4.76 4.78 4.80 4.82 4.84 4.86 4.88 4.90 4.91 4.93 4.94 4.95 4.96 4.97 4.98 4.99 5.00 5.00 5.01 5.01 5.01 5.01 5.01 5.01 5.01 5.01 5.01 5.01 5.01 5.01 5.00 5.00 5.00 5.00 5.00 5.00 5.00 5.01 5.01 5.01 5.02 5.03 5.03 5.04
4.00 4.02 4.04 4.06 4.08 4.09 4.11 4.12 4.13 4.15 4.16 4.17 4.17 4.18 4.19 4.19 4.19 4.20 4.20 4.20 4.20 4.20 4.20 4.20 4.20 4.19 4.19 4.19 4.19 4.19 4.19 4.19 4.19 4.19 4.19 4.19 4.20 4.20 4.21 4.21 4.22 4.23 4.24 4.25 4.27 4.28 4.30 4.31 4.33 4.35 4.37 4.39 4.41 4.43 4.46 4.48 4.51 4.53 4.56 4.58 4.61 4.63 4.66 4.68 4.71 4.73 4.76 4.78 4.80 4.82 4.85 4.87 4.88 4.90 4.92 4.93 4.95 4.96 4.97 4.98 4.99 5.00 5.01 5.01 5.02 5.02 5.03 5.03 5.03 5.03 5.03 5.03 5.03 5.03 5.02 5.02 5.02 5.02 5.02 5.02 5.02 5.02 5.02 5.02 5.02 5.03 5.03 5.04 5.04 5.05
4.00 4.02 4.04 4.06 4.08 4.10 4.11 4.13 4.14 4.15 4.17 4.18 4.18 4.19 4.20 4.20 4.21 4.21 4.21 4.21 4.22 4.22 4.22 4.21 4.21 4.21 4.21 4.21 4.21 4.21 4.20 4.20 4.20 4.20 4.21 4.21 4.21 4.21 4.22 4.23 4.23 4.24 4.25 4.26 4.27 4.29 4.30 4.32 4.33 4.35 4.37 4.39 4.41 4.44 4.46 4.48 4.51 4.53 4.56 4.58 4.61 4.63 4.66 4.68 4.71 4.73 4.76 4.78 4.80 4.83 4.85 4.87 4.89 4.91 4.92 4.94 4.96 4.97 4.98 4.99 5.00 5.01 5.02 5.03 5.03 5.04 5.04 5.04 5.04 5.04 5.05 5.04 5.04 5.04 5.04 5.04 5.04 5.04 5.04 5.03 5.03 5.03 5.03 5.03 5.04 5.04 5.04 5.05 5.05 5.06
4.00 4.02 4.04 4.06 4.08 4.10 4.12 4.13 4.15 4.16 4.17 4.18 4.19 4.20 4.21 4.22 4.22 4.22 4.23 4.23 4.23 4.23 4.23 4.23 4.23 4.23 4.23 4.23 4.22 4.22 4.22 4.22 4.22 4.22 4.22 4.22 4.22 4.23 4.23 4.24 4.24 4.25 4.26 4.27 4.28 4.29 4.31 4.32 4.34 4.36 4.38 4.39 4.42 4.44 4.46 4.48 4.51 4.53 4.56 4.58 4.61 4.63 4.66 4.68 4.71 4.73 4.76 4.78 4.81 4.83 4.85 4.87 4.89 4.91 4.93 4.95 4.96 4.98 4.99 5.00 5.01 5.02 5.03 5.04 5.04 5.05 5.05 5.06 5.06 5.06 5.06 5.06 5.06 5.06 5.06 5.06 5.05 5.05 5.05 5.05 5.05 5.05 5.05 5.05 5.05 5.05 5.06 5.06 5.07 5.07
4.00 4.02 4.05 4.07 4.09 4.11 4.12 4.14 4.16 4.17 4.18 4.19 4.20 4.21 4.22 4.23 4.23 4.24 4.24 4.24 4.25 4.25 4.25 4.25 4.25 4.24 4.24 4.24 4.24 4.24 4.24 4.24 4.24 4.24 4.24 4.24 4.24 4.24 4.25 4.25 4.26 4.26 4.27 4.28 4.29 4.30 4.32 4.33 4.34 4.36 4.38 4.40 4.42 4.44 4.46 4.48 4.51 4.53 4.55 4.58 4.60 4.63 4.66 4.68 4.71 4.73 4.76 4.78 4.81 4.83 4.85 4.87 4.89 4.91 4.93 4.95 4.97 4.98 5.00 5.01 5.02 5.03 5.04 5.05 5.06 5.06 5.07 5.07 5.07 5.08 5.08 5.08 5.08 5.08 5.07 5.07 5.07 5.07 5.07 5.07 5.07 5.07 5.06 5.07 5.07 5.07 5.07 5.07 5.08 5.08
4.00 4.03 4.05 4.07 4.09 4.11 4.13 4.15 4.16 4.18 4.19 4.20 4.21 4.22 4.23 4.24 4.25 4.25 4.26 4.26 4.26 4.26 4.26 4.26 4.26 4.26 4.26 4.26 4.26 4.26 4.25 4.25 4.25 4.25 4.25 4.25 4.25 4.26 4.26 4.26 4.27 4.27 4.28 4.29 4.30 4.31 4.32 4.34 4.35 4.37 4.38 4.40 4.42 4.44 4.46 4.48 4.51 4.53 4.55 4.58 4.60 4.63 4.66 4.68 4.71 4.73 4.76 4.78 4.81 4.83 4.85 4.88 4.90 4.92 4.94 4.96 4.97 4.99 5.00 5.02 5.03 5.04 5.05 5.06 5.07 5.07 5.08 5.08 5.09 5.09 5.09 5.09 5.09 5.09 5.09 5.09 5.09 5.09 5.09 5.08 5.08 5.08 5.08 5.08 5.08 5.08 5.08 5.09 5.09 5.10
4.00 4.03 4.05 4.07 4.09 4.11 4.13 4.15 4.17 4.18 4.20 4.21 4.22 4.23 4.24 4.25 4.26 4.26 4.27 4.27 4.27 4.28 4.28 4.28 4.28 4.28 4.28 4.28 4.27 4.27 4.27 4.27 4.27 4.27 4.27 4.27 4.27 4.27 4.27 4.28 4.28 4.29 4.29 4.30 4.31 4.32 4.33 4.34 4.36 4.37 4.39 4.41 4.42 4.44 4.46 4.49 4.51 4.53 4.55 4.58 4.60 4.63 4.65 4.68 4.71 4.73 4.76 4.78 4.81 4.83 4.85 4.88 4.90 4.92 4.94 4.96 4.98 4.99 5.01 5.02 5.04 5.05 5.06 5.07 5.08 5.09 5.09 5.10 5.10 5.10 5.11 5.11 5.11 5.11 5.11 5.11 5.11 5.10 5.10 5.10 5.10 5.10 5.10 5.10 5.10 5.10 5.10 5.10 5.10 5.11
4.00 4.03 4.05 4.07 4.10 4.12 4.14 4.15 4.17 4.19 4.20 4.22 4.23 4.24 4.25 4.26 4.27 4.28 4.28 4.29 4.29 4.29 4.29 4.29 4.29 4.29 4.29 4.29 4.29 4.29 4.29 4.29 4.28 4.28 4.28 4.28 4.28 4.28 4.29 4.29 4.29 4.30 4.30 4.31 4.32 4.33 4.34 4.35 4.36 4.38 4.39 4.41 4.43 4.45 4.47 4.49 4.51 4.53 4.55 4.58 4.60 4.63 4.65 4.68 4.70 4.73 4.76 4.78 4.81 4.83 4.85 4.88 4.90 4.92 4.94 4.96 4.98 5.00 5.02 5.03 5.05 5.06 5.07 5.08 5.09 5.10 5.10 5.11 5.11 5.12 5.12 5.12 5.12 5.12 5.12 5.12 5.12 5.12 5.12 5.12 5.12 5.11 5.11 5.11 5.11 5.11 5.11 5.12 5.12 5.12
4.00 4.03 4.05 4.07 4.10 4.12 4.14 4.16 4.18 4.19 4.21 4.22 4.24 4.25 4.26 4.27 4.28 4.29 4.29 4.30 4.30 4.31 4.31 4.31 4.31 4.31 4.31 4.31 4.31 4.31 4.30 4.30 4.30 4.30 4.30 4.30 4.30 4.30 4.30 4.30 4.31 4.31 4.32 4.32 4.33 4.34 4.35 4.36 4.37 4.38 4.40 4.41 4.43 4.45 4.47 4.49 4.51 4.53 4.56 4.58 4.60 4.63 4.65 4.68 4.70 4.73 4.76 4.78 4.81 4.83 4.85 4.88 4.90 4.92 4.95 4.97 4.99 5.00 5.02 5.04 5.05 5.07 5.08 5.09 5.10 5.11 5.12 5.12 5.13 5.13 5.13 5.14 5.14 5.14 5.14 5.14 5.14 5.14 5.14 5.13 5.13 5.13 5.13 5.13 5.13 5.13 5.13 5.13 5.13 5.13
4.00 4.03 4.05 4.08 4.10 4.12 4.14 4.16 4.18 4.20 4.21 4.23 4.24 4.26 4.27 4.28 4.29 4.30 4.31 4.31 4.32 4.32 4.32 4.32 4.33 4.33 4.33 4.33 4.32 4.32 4.32 4.32 4.32 4.32 4.32 4.31 4.31 4.31 4.32 4.32 4.32 4.32 4.33 4.33 4.34 4.35 4.36 4.37 4.38 4.39 4.40 4.42 4.44 4.45 4.47 4.49 4.51 4.53 4.56 4.58 4.60 4.63 4.65 4.68 4.70 4.73 4.75 4.78 4.81 4.83 4.85 4.88 4.90 4.93 4.95 4.97 4.99 5.01 5.03 5.04 5.06 5.07 5.09 5.10 5.11 5.12 5.13 5.13 5.14 5.14 5.15 5.15 5.15 5.15 5.16 5.16 5.15 5.15 5.15 5.15 5.15 5.15 5.15 5.14 5.14 5.14 5.14 5.14 5.15 5.15
4.00 4.03 4.05 4.08 4.10 4.12 4.14 4.16 4.18 4.20 4.22 4.24 4.25 4.27 4.28 4.29 4.30 4.31 4.32 4.32 4.33 4.33 4.34 4.34 4.34 4.34 4.34 4.34 4.34 4.34 4.34 4.34 4.33 4.33 4.33 4.33 4.33 4.33 4.33 4.33 4.33 4.34 4.34 4.35 4.35 4.36 4.37 4.38 4.39 4.40 4.41 4.43 4.44 4.46 4.48 4.49 4.51 4.54 4.56 4.58 4.60 4.63 4.65 4.68 4.70 4.73 4.75 4.78 4.80 4.83 4.85 4.88 4.90 4.93 4.95 4.97 4.99 5.01 5.03 5.05 5.06 5.08 5.09 5.11 5.12 5.13 5.14 5.14 5.15 5.16 5.16 5.17 5.17 5.17 5.17 5.17 5.17 5.17 5.17 5.17 5.17 5.16 5.16 5.16 5.16 5.16 5.16 5.16 5.16 5.16
4.00 4.03 4.05 4.08 4.10 4.12 4.15 4.17 4.19 4.21 4.22 4.24 4.26 4.27 4.29 4.30 4.31 4.32 4.33 4.33 4.34 4.35 4.35 4.35 4.36 4.36 4.36 4.36 4.36 4.36 4.35 4.35 4.35 4.35 4.35 4.35 4.35 4.35 4.35 4.35 4.35 4.35 4.35 4.36 4.36 4.37 4.38 4.39 4.39 4.41 4.42 4.43 4.45 4.46 4.48 4.50 4.52 4.54 4.56 4.58 4.60 4.63 4.65 4.68 4.70 4.73 4.75 4.78 4.80 4.83 4.85 4.88 4.90 4.93 4.95 4.97 4.99 5.01 5.03 5.05 5.07 5.09 5.10 5.11 5.13 5.14 5.15 5.16 5.16 5.17 5.17 5.18 5.18 5.18 5.19 5.19 5.19 5.19 5.19 5.18 5.18 5.18 5.18 5.18 5.18 5.18 5.18 5.18 5.18 5.18
4.00 4.03 4.05 4.08 4.10 4.12 4.15 4.17 4.19 4.21 4.23 4.25 4.26 4.28 4.29 4.31 4.32 4.33 4.34 4.35 4.35 4.36 4.36 4.37 4.37 4.37 4.37 4.37 4.37 4.37 4.37 4.37 4.37 4.37 4.37 4.36 4.36 4.36 4.36 4.36 4.36 4.36 4.37 4.37 4.38 4.38 4.39 4.40 4.40 4.41 4.43 4.44 4.45 4.47 4.48 4.50 4.52 4.54 4.56 4.58 4.60 4.63 4.65 4.68 4.70 4.73 4.75 4.78 4.80 4.83 4.85 4.88 4.90 4.93 4.95 4.97 5.00 5.02 5.04 5.06 5.07 5.09 5.11 5.12 5.13 5.15 5.16 5.17 5.17 5.18 5.19 5.19 5.20 5.20 5.20 5.20 5.20 5.20 5.20 5.20 5.20 5.20 5.20 5.19 5.19 5.19 5.19 5.19 5.19 5.19
4.00 4.03 4.05 4.08 4.10 4.13 4.15 4.17 4.19 4.21 4.23 4.25 4.27 4.28 4.30 4.31 4.33 4.34 4.35 4.36 4.36 4.37 4.38 4.38 4.38 4.39 4.39 4.39 4.39 4.39 4.39 4.39 4.39 4.38 4.38 4.38 4.38 4.38 4.38 4.38 4.38 4.38 4.38 4.38 4.39 4.39 4.40 4.41 4.41 4.42 4.43 4.45 4.46 4.47 4.49 4.51 4.52 4.54 4.56 4.58 4.61 4.63 4.65 4.68 4.70 4.73 4.75 4.78 4.80 4.83 4.85 4.88 4.90 4.93 4.95 4.98 5.00 5.02 5.04 5.06 5.08 5.10 5.11 5.13 5.14 5.15 5.17 5.18 5.18 5.19 5.20 5.20 5.21 5.21 5.22 5.22 5.22 5.22 5.22 5.22 5.22 5.21 5.21 5.21 5.21 5.21 5.21 5.21 5.21 5.21
4.00 4.03 4.05 4.08 4.10 4.13 4.15 4.17 4.19 4.22 4.24 4.25 4.27 4.29 4.31 4.32 4.33 4.35 4.36 4.37 4.38 4.38 4.39 4.39 4.40 4.40 4.40 4.40 4.40 4.40 4.40 4.40 4.40 4.40 4.40 4.40 4.40 4.39 4.39 4.39 4.39 4.39 4.40 4.40 4.40 4.41 4.41 4.42 4.42 4.43 4.44 4.45 4.47 4.48 4.49 4.51 4.53 4.55 4.57 4.59 4.61 4.63 4.65 4.68 4.70 4.73 4.75 4.78 4.80 4.83 4.85 4.88 4.90 4.93 4.95 4.98 5.00 5.02 5.04 5.06 5.08 5.10 5.12 5.13 5.15 5.16 5.17 5.19 5.19 5.20 5.21 5.22 5.22 5.23 5.23 5.23 5.23 5.23 5.23 5.23 5.23 5.23 5.23 5.23 5.23 5.23 5.22 5.22 5.22 5.22
4.00 4.03 4.05 4.08 4.10 4.13 4.15 4.17 4.20 4.22 4.24 4.26 4.28 4.29 4.31 4.33 4.34 4.35 4.37 4.38 4.39 4.39 4.40 4.41 4.41 4.41 4.42 4.42 4.42 4.42 4.42 4.42 4.42 4.42 4.42 4.41 4.41 4.41 4.41 4.41 4.41 4.41 4.41 4.41 4.41 4.42 4.42 4.43 4.44 4.44 4.45 4.46 4.47 4.49 4.50 4.52 4.53 4.55 4.57 4.59 4.61 4.63 4.65 4.68 4.70 4.73 4.75 4.78 4.80 4.83 4.85 4.88 4.90 4.93 4.95 4.98 5.00 5.02 5.04 5.07 5.09 5.10 5.12 5.14 5.15 5.17 5.18 5.19 5.20 5.21 5.22 5.23 5.23 5.24 5.24 5.25 5.25 5.25 5.25 5.25 5.25 5.25 5.25 5.25 5.24 5.24 5.24 5.24 5.24 5.24
